// Random requests whose deadline passes before they begin, or during any call of the bus.

import fieldplan { Bus, Driver, Layout }
import random
import tasks
import fieldplan/simulator { Block }
import ./support/model { look_up }
import ./support/outcome { outcome_of }
import ./support/random_blocks { Style, random_words }
import ./support/rig { expect_memory_is_true }
import ./support/slow_bus { SlowBus, during_call }

// Returns whether the run was interrupted at a write that the bus never got.
fn play(seed: Int, style: Style) -> Bool {
  var rng = random.new(seed)
  words = random_words(edit rng)
  fields = words.flat_map(word => word.fields)
  if fields.is_empty() { return false }

  layout = Layout(words)
  var driver = Driver(layout)
  last_call: Size = rng.below(4)
  var bus = SlowBus {
    block: Block(layout),
    late: if rng.below(2) == 0 { :finished } else { :canceled },
  }

  steady = fields.filter(field => field.kind is :setting | :write_only).map(field => field.name)
  for name in steady {
    driver.assume(name, bus.block.peek(name) else panic("no field"))
  }

  plan = driver.plan(style.draw(edit rng, fields)) catch _ { return false }
  outcome = tasks.limit_waits(during_call(last_call), () => {
    with Bus = edit bus { outcome_of(() => driver.run(plan)) }
  })

  expect bus.calls <= last_call
  expect_memory_is_true(driver, bus.block, fields)

  // Only what reached the block is a reason to forget.
  was_reset = bus.block.take_events().has(:reset)
  for name in steady {
    if driver.remembered(name) is none {
      expect was_reset or bus.lost_write == look_up(words, name).0.address
    }
  }

  outcome.ending is :interrupted
    and outcome.stopped_after is some(at)
    and plan.steps()[at] is :write(_, _, _)
    and bus.lost_write is none
}

test "whenever a deadline passes, only a write that the bus was given can make a run forget" (
  seed: Int,
) {
  _ = play(seed, each(Style.all))
}

test "deadlines often leave a write unsent" {
  expect List.filled_by(1000, seed => play(seed, :sequence)).count(is_unsent => is_unsent) > 100
}
