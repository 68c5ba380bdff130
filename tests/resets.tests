// Triggers that reset the block.

import fieldplan { Interrupted }
import fieldplan/simulator { BusFault }
import ./support/rig { Rig, take_traffic }
import ./support/trimmed_drive { trimmed_rig }

fn rig_at_speed() -> Rig {
  var rig = trimmed_rig()
  _ = rig.apply([:set("speed", 1500)])
  expect take_traffic(edit rig.block) == [:wrote(0x12, 0x15dc)]
  rig
}

fn rig_with_limit() -> Rig {
  var rig = trimmed_rig()
  rig.block.poke("limit", 9)
  rig.driver.assume("limit", 9)
  rig
}

test "a change after a restart doesn't bring back its neighbor's old value" {
  var rig = rig_at_speed()
  _ = rig.apply([:fire("restart"), :set("ramp", 3)])
  expect take_traffic(edit rig.block) == [:wrote(0x10, 0x81), :wrote(0x12, 0x3064)]
  expect rig.block.peek("speed") == 100 and rig.driver.remembered("speed") == 100
}

test "a restart shares a write with what's before it, and not even with a trigger after it" {
  var rig = trimmed_rig()
  _ = rig.apply([:set("mode", 2), :fire("restart"), :fire("start")])
  expect take_traffic(edit rig.block) == [:wrote(0x10, 0x82), :wrote(0x10, 0x05)]
  expect rig.block.peek("mode") == 1

  _ = rig.apply([:fire("start"), :fire("restart")])
  expect take_traffic(edit rig.block) == [:wrote(0x10, 0x85)]
}

test "a change that would lack a neighbor after a restart is refused before any access" {
  var rig = rig_with_limit()
  expect rig.apply([:fire("restart"), :set("fan", 2)]) fails :unreadable_neighbor("limit")
  expect rig.apply([:set("limit", 3), :fire("restart"), :set("fan", 2)]) fails :unreadable_neighbor(
    "limit"
  )
  expect rig.block.take_events() == []
  expect rig.driver.remembered("limit") == 9
}

test "a restart forgets the fields that have no reset value" {
  var rig = rig_with_limit()
  _ = rig.apply([:set("fan", 2), :fire("restart")])

  // The fan's only neighbor is remembered, so there's nothing to read.
  expect take_traffic(edit rig.block) == [:wrote(0x14, 0x92), :wrote(0x10, 0x81)]
  expect rig.driver.remembered(each("fan", "limit")) is none
}

test "a change after a restart can rely on a reset value that wasn't remembered before" {
  var rig = trimmed_rig()
  rig.driver.forget()
  plan = rig.driver.plan([:fire("restart"), :set("ramp", 3)])
  _ = rig.run(plan)
  expect take_traffic(edit rig.block)
    == [:read(0x10, 0x85), :wrote(0x10, 0x81), :wrote(0x12, 0x3064)]
}

test "if a restart's write fails, everything is forgotten" {
  var rig = rig_at_speed()
  rig.block.fail_after(0, each(BusFault.all))
  expect rig.apply([:fire("restart")]) fails Interrupted { steps_done: 0, .. }
  for name in ["mode", "speed", "ramp", "fan", "limit", "gain", "bias"] {
    expect rig.driver.remembered(name) is none
  }

  expect rig.apply([:set("ramp", 3)]) fails :unreadable_neighbor("speed")
}

test "if the read before a restart fails, nothing is forgotten" {
  var rig = rig_at_speed()
  rig.block.fail_after(0, each(BusFault.all))
  expect rig.apply([:get("mode"), :fire("restart")]) fails Interrupted { steps_done: 0, .. }
  expect rig.driver.remembered("speed") == 1500
}

test "a saved plan that restarts uses the reset values on its next run" {
  var rig = rig_at_speed()
  plan = rig.driver.plan([:set("ramp", 3), :fire("restart")])
  _ = rig.run(plan)
  expect take_traffic(edit rig.block) == [:wrote(0x12, 0x35dc), :wrote(0x10, 0x81)]
  _ = rig.run(plan)
  expect take_traffic(edit rig.block) == [:wrote(0x12, 0x3064), :wrote(0x10, 0x81)]
}

test "a saved plan is refused once its own restart has lost a neighbor" {
  var rig = rig_with_limit()
  plan = rig.driver.plan([:set("fan", 2), :fire("restart")])
  _ = rig.run(plan)
  _ = rig.block.take_events()
  expect rig.run(plan) fails :forgotten("limit")
  expect rig.block.take_events() == []
}

test "a trim is read again after a restart" {
  var rig = trimmed_rig()
  _ = rig.apply([:set("gain", 3)])
  _ = rig.apply([:set("gain", 4)])
  _ = rig.block.take_events()
  _ = rig.apply([:fire("restart"), :set("gain", 5)])
  expect take_traffic(edit rig.block) == [:wrote(0x10, 0x81), :read(0x20, 0xa1), :wrote(0x20, 0xa5)]
}
