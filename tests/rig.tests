// A driver that's wired to a simulated block.

import fieldplan { Bus, Change, Driver, Layout, Plan }
import fieldplan/simulator { Block }
import ./drive { drive_layout }

pub data Rig { driver: Driver, block: Block }

pub fn Rig.new(layout: Layout = drive_layout()) -> Rig {
  Rig { driver: Driver(layout), block: Block(layout) }
}

pub fn Rig.apply(edit self, changes: [Change]) -> List<u64> {
  with Bus = edit @block { @driver.apply(changes) }
}

pub fn Rig.run(edit self, plan: Plan) -> List<u64> {
  with Bus = edit @block { @driver.run(plan) }
}
