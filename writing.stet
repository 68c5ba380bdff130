// Makes a plan's writing step, which is one write, or as many attempts at it as are allowed.

import ./fieldplan { Bus }

// A write, and whether its last attempt succeeded. Any that failed may have reached the block too.
pub data Sent { address: u64, value: u64, is_done: Bool }

pub fn send_word(address: u64, width: Int, value: u64, retries: u64) -> Sent {
  // Each attempt is the same, and none follows a success or a cancel.
  claim before Bus.write(sent_to, sent_width, sent) {
    (sent_to, sent_width, sent) == (address, width, value) and all_were_dropped()
  }

  claim Bus.write.calls.size <= retries + 1
  claim result.address == address and result.value == value
  claim Bus.write called and result.is_done == (last Bus.write returned :done)

  // It doesn't give up early.
  claim if succeeds and all_were_dropped() { Bus.write.calls.size == retries + 1 }

  var retries_left = retries
  loop {
    invariant Bus.write.calls.size + retries_left == retries, all_were_dropped()
    decreases retries_left

    answer = Bus.write(address, width, value)
    if answer is not :failed | :malformed or retries_left == 0 {
      return Sent { address, value, is_done: answer is :done }
    }

    retries_left -= 1
  }
}

spec fn all_were_dropped() -> Bool {
  every Bus.write returned answer { answer is :failed | :malformed }
}
