// Random requests whose deadline passes before they begin, or during any call of the bus.

import fieldplan { Bus, Driver, Layout }
import random
import tasks
import fieldplan/simulator { Block }
import ./model { look_up }
import ./outcome { outcome_of }
import ./random_blocks { Style, random_words }
import ./rig { expect_memory_is_true }

// The deadline passes during the last of `calls_left` calls, once that has reached the block.
// `lost_write` is the address of a write that it then answered with `:canceled`.
data LateBus { block: Block, calls_left: Size, finishes: Bool, lost_write: u64? = none }

fn LateBus.is_cut_short(edit self) -> Bool {
  @calls_left -= 1
  @calls_left == 0 and tasks.sleep(2h) is not :woke and not @finishes
}

LateBus is Bus {
  fn read(edit self, address: u64, width: Int) -> Bus.read {
    answer = with Bus = edit @block { Bus.read(address, width) }
    if @is_cut_short() { :canceled } else { answer }
  }

  fn write(edit self, address: u64, width: Int, value: u64) -> Bus.write {
    answer = with Bus = edit @block { Bus.write(address, width, value) }
    if not @is_cut_short() { return answer }
    @lost_write = address
    :canceled
  }

  fn pause(edit self, _microseconds: u64) -> Bus.pause {
    if @is_cut_short() { :canceled } else { :done }
  }
}

// Returns whether the run was interrupted at a write that the bus never got.
fn play(seed: Int, style: Style) -> Bool {
  var rng = random.new(seed)
  words = random_words(edit rng)
  fields = words.flat_map(word => word.fields)
  if fields.is_empty() { return false }

  layout = Layout(words)
  var driver = Driver(layout)
  var bus = LateBus { block: Block(layout), calls_left: rng.below(4), finishes: rng.below(2) == 0 }
  steady = fields.filter(field => field.kind is :setting | :write_only).map(field => field.name)
  for name in steady {
    driver.assume(name, bus.block.peek(name) else panic("no field"))
  }

  plan = driver.plan(style.draw(edit rng, fields)) catch _ { return false }
  outcome = tasks.limit_waits(if bus.calls_left == 0 { 0s } else { 1h }, () => {
    with Bus = edit bus { outcome_of(() => driver.run(plan)) }
  })

  expect_memory_is_true(driver, bus.block, fields)

  // Only what reached the block is a reason to forget.
  was_reset = bus.block.take_events().has(:reset)
  for name in steady {
    if driver.remembered(name) is none {
      expect was_reset or bus.lost_write == look_up(words, name).0.address
    }
  }

  outcome.ending is :interrupted
    and outcome.stopped_after is some(at)
    and plan.steps()[at] is :write(_, _, _)
    and bus.lost_write is none
}

test "whenever a deadline passes, only a write that the bus was given can make a run forget" (
  seed: Int,
) {
  _ = play(seed, each(Style.all))
}

test "deadlines often leave a write unsent" {
  expect List.filled_by(1000, seed => play(seed, :sequence)).count(is_unsent => is_unsent) > 100
}
