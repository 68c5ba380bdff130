// What the driver remembers and forgets, and which plans can rely on that.

import fieldplan { Field, Interrupted, Layout, Word }
import fieldplan/simulator { BusFault }
import ./support/drive { control, tuning }
import ./support/rig { Rig, take_traffic }
import ./support/slow_drive { slow_rig }

test "after a reset, write-only neighbors keep their reset values" {
  var rig = Rig()
  rig.driver.assume_reset()
  _ = rig.apply([:set("gain", 1)])
  expect rig.block.take_events() == [:wrote(tuning, 0x81), :changed("gain", 4, 1)]
}

test "a reset forgets the words that have no reset value" {
  var rig = Rig()
  _ = rig.apply([:set("speed", 7)])
  expect rig.driver.remembered("speed") == 7
  rig.driver.assume_reset()
  expect rig.driver.remembered("speed") is none
}

test "a value that the caller knows stands in for a read" {
  var rig = Rig()
  rig.block.poke("damping", 6)
  rig.driver.assume("damping", 6)
  _ = rig.apply([:set("gain", 1)])
  expect rig.block.peek("damping") == 6
}

test "only a value that fits a steady field can be assumed" {
  var rig = Rig()
  expect rig.driver.assume("enabled", 1) fails :wrong_kind("enabled", :live)
  expect rig.driver.assume("gain", 16) fails :too_large("gain", 16)
  expect rig.driver.assume("gian", 1) fails :unknown_field("gian")
  expect rig.driver.remembered("gain") is none
}

test "what the block changes by itself is never remembered" {
  var rig = Rig()
  _ = rig.apply([:set("enabled", 1), :get("enabled"), :get("faults")])
  expect rig.driver.remembered(each("enabled", "faults", "start")) is none
}

test "after forgetting, an old plan is refused and a new one reads again" {
  var rig = Rig()
  _ = rig.apply([:set("mode", 1)])
  plan = rig.driver.plan([:fire("start")])
  expect plan.steps().size == 1
  rig.driver.forget()
  expect rig.run(plan) fails :forgotten("mode")
  expect rig.driver.plan([:fire("start")]).steps().first() == :read(control)
}

test "an old plan doesn't rely on memory for a neighbor that it sets first" {
  profile: List<Field> = [
    Field { name: "speed", kind: :write_only, at: 0, width: 4 },
    Field { name: "ramp", kind: :write_only, at: 4, width: 3 },
    Field { name: "load", kind: :trigger, at: 7 },
  ]

  target = Field { name: "target", kind: :setting, at: 0, width: 8 }
  var rig = Rig(Layout([
    Word { address: 0, width: 8, fields: profile, reset: 0x11 },
    Word { address: 1, width: 8, fields: [target] },
  ]))

  rig.driver.assume_reset()
  plan = rig.driver.plan([:set("speed", 5), :set("ramp", 2), :set("target", 9), :fire("load")])
  rig.block.fail_after(0, each(BusFault.all))
  expect rig.run(plan) fails Interrupted { steps_done: 0, .. }

  _ = rig.run(plan)
  expect rig.block.take_events().last_items(2) == [:wrote(0, 0xa5), :fired("load", 1)]
}

test "an old plan doesn't rely on memory for a neighbor that it reads first" {
  var rig = Rig()
  _ = rig.apply([:set("mode", 1)])
  plan = rig.driver.plan([:get("faults"), :set("speed", 9), :fire("start")])
  rig.driver.forget()
  rig.block.poke("mode", 3)

  _ = rig.run(plan)
  expect rig.block.take_events().last_items(2) == [:wrote(control, 0x858b), :fired("start", 1)]
}

test "after a failed write, a stop is refused unless it sets its write-only neighbor" {
  var rig = slow_rig()
  rig.block.fail_after(0, :reply_lost)
  expect rig.apply([:set("rpm", 100)]) fails Interrupted { steps_done: 0, values: [] }
  expect rig.block.peek("rpm") == 100
  _ = rig.block.take_events()

  expect rig.apply([:fire("halt")]) fails :unreadable_neighbor("rpm")
  expect rig.block.take_events() == []
  _ = rig.apply([:set("rpm", 0), :fire("halt")])
  expect take_traffic(edit rig.block) == [:wrote(0x1a, 0x80)]
}
