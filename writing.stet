// Makes a plan's writing step, which is one write, or as many attempts at it as are allowed.

import ./fieldplan { Bus }

// Returns false if no attempt succeeded. Any of those that failed may have reached the block.
pub fn send_word(address: u64, width: Int, value: u64, retries: u64) -> Bool {
  var retries_left = retries
  loop {
    answer = Bus.write(address, width, value)
    if answer is not :failed | :malformed or retries_left == 0 { return answer is :done }
    retries_left -= 1
  }
}
