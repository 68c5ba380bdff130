// Random blocks that read as all ones for a while after a restart.

import fieldplan { Bus, Change, Driver, Field, GaveUp, Layout, Word }
import random
import fieldplan/simulator { Block }
import ./support/model { words_of_ones }
import ./support/random_blocks { largest, random_change, random_words }
import ./support/rig { expect_memory_is_true }

// Until the block has started, each read gives `ones` and doesn't reach it.
data StartingBus { block: Block, ones: u64, reads_until_started: Size }

StartingBus is Bus {
  fn read(edit self, address: u64, width: Int) -> Bus.read {
    if @reads_until_started == 0 {
      return with Bus = edit @block { Bus.read(address, width) }
    }

    @reads_until_started -= 1
    :value(@ones)
  }

  fn write(edit self, address: u64, width: Int, value: u64) -> Bus.write {
    expect address == restart_address or @reads_until_started == 0
    with Bus = edit @block { Bus.write(address, width, value) }
  }

  fn pause(self, _microseconds: u64) -> Bus.pause { :done }
}

const restart_address: u64 = 0x100

fn restart_word() -> Word {
  restart = Field { name: "restart", kind: :trigger, at: 0, resets: true }
  Word { address: restart_address, width: 1, fields: [restart] }
}

// Returns whether the wait matched, and after how many reads of a block that hadn't started.
fn play(seed: Int) -> (Bool, Size)? {
  var rng = random.new(seed)
  var word = random_words(edit rng)[0]
  awaited =
    try word.fields.last_where(field => field.kind is not :write_only | :trigger | :clear_on_read)

  // When it's ready, the field is all ones, and so may be all but one of the word's other bits.
  nearly_ones = largest(word.width) ^ (u64(1) << rng.below(word.width))
  others = if rng.below(2) == 0 { nearly_ones } else { word.reset else 0 }
  word.reset = others | (largest(awaited.width) << awaited.at)

  tries = 1 + rng.below(4)
  var changes: List<Change> = [:fire("restart")]
  for _ in 0..rng.below(3) { changes.push(:pause(u64(rng.below(2)))) }
  for field in word.fields {
    if field.kind is :clear_on_read { changes.push(:get(field.name)) }
  }

  changes.push(:wait(awaited.name, largest(awaited.width), u64(tries), 1))
  changes.push(random_change(edit rng, word.fields[rng.below(word.fields.size)]))

  // A bus may set the bits above a narrow word too.
  layout = Layout([restart_word(), word])
  early_reads: Size = rng.below(4)
  ones = largest(if rng.below(2) == 0 { word.width } else { 64 })
  var bus = StartingBus { block: Block(layout), ones, reads_until_started: early_reads }
  var driver = Driver(layout)
  plan = driver.plan(changes) catch _ { return none }
  if words_of_ones([word], bus.block).has(word.address) { return none }

  has_matched = with Bus = edit bus {
    (driver.run(plan).size > 0) catch GaveUp(_) { false }
  }

  expect has_matched == (early_reads < tries)
  expect not bus.block.take_events().any(event => event is :broke_reserved(_, _))
  expect_memory_is_true(driver, bus.block, word.fields)

  (has_matched, early_reads)
}

test "nothing is written to a block that's still starting, or learned from it" (seed: Int) {
  _ = play(seed)
}

test "waits for a starting block often end in each way" {
  outcomes = List.filled_by(1000, seed => play(seed))
  for kind in [true, false] {
    expect outcomes.count(
      outcome => outcome is some((has_matched, reads)) and has_matched == kind and reads > 0
    ) > 50
  }
}
