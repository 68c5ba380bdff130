// A driver that's wired to a simulated block.

import fieldplan { Bus, Change, Driver, Field, Layout, Plan }
import fieldplan/simulator { Block, Event }
import ./drive { drive_layout }

pub data Rig { driver: Driver, block: Block }

pub fn Rig.new(layout: Layout = drive_layout()) -> Rig {
  Rig { driver: Driver(layout), block: Block(layout) }
}

pub fn Rig.apply(edit self, changes: [Change]) -> List<u64> {
  with Bus = edit @block { @driver.apply(changes) }
}

pub fn Rig.run(edit self, plan: Plan) -> List<u64> {
  with Bus = edit @block { @driver.run(plan) }
}

// Whether an event is something that the bus did, and not an effect of that on the block.
pub fn is_traffic(event: Event) -> Bool {
  event is :read(_, _) | :wrote(_, _) | :bus_failed(_) | :paused(_)
}

// The reads, writes, failures and pauses since the block's events were last taken.
pub fn take_traffic(edit block: Block) -> List<Event> { block.take_events().filter(is_traffic) }

// Checks that whatever the driver remembers of these fields is what the block holds.
pub fn expect_memory_is_true(driver: Driver, block: Block, fields: [Field]) {
  for field in fields {
    if driver.remembered(field.name) is some(value) { expect block.peek(field.name) == value }
  }
}
