// Changes that are kept apart, with or without time between them.

import fieldplan { Change, Interrupted, Layout }
import fieldplan/simulator { BusFault }
import ./support/rig { Rig, take_traffic }
import ./support/slow_drive { slow_rig }

test "a then or a pause keeps changes apart, and only a pause that takes time is a step" {
  var rig = slow_rig()
  plan = rig.driver.plan([
    :then,
    :set("enable", 1),
    :then,
    :then,
    :set("mode", 2),
    :fire("stop"),
    :pause(500),
    :fire("start"),
    :pause(0),
    :fire("stop"),
  ])

  expect plan.steps().size == 5
  expect rig.run(plan) == []
  expect take_traffic(edit rig.block) == [
    :wrote(0x10, 0x05),
    :wrote(0x10, 0x46),
    :paused(500),
    :wrote(0x10, 0x26),
    :wrote(0x10, 0x46),
  ]
}

test "reads are kept apart too, even past a change that does nothing" {
  driver = slow_rig().driver
  gap: Change = each(:then, :pause(0))
  expect driver.plan([:get("fan"), gap, :clear_bits("faults", 0), :get("level"), gap]).steps()
    == [:read(0x12), :read(0x12)]
  expect driver.plan([:get("alarms"), gap, :get("heat")]) fails :would_clear("alarms")
}

test "pauses need no word, and each is a step that prints with its length" {
  var rig = Rig(Layout([]))
  plan = rig.driver.plan([:pause(5), :then, :pause(u64.max_value())])
  expect plan.steps().map(step => "{step}") == ["pause 5 us", "pause 18446744073709551615 us"]
  _ = rig.run(plan)
  expect rig.block.take_events().map(event => "{event}") == plan.steps().map(step => "{step}")
}

test "a refusal comes before any pause" {
  var rig = slow_rig()
  expect rig.apply([
    :pause(5),
    :set("speed", 1),
    :then,
    :set("ramp", 1),
  ]) fails :unreadable_neighbor("ramp")
  expect rig.block.take_events() == []

  plan = rig.driver.plan([:pause(5), :set("mode", 2)])
  rig.driver.forget()
  expect rig.run(plan) fails :forgotten("enable")
  expect rig.block.take_events() == []
}

test "a pause counts among the steps done, and none follows a failure" {
  var rig = slow_rig()
  rig.block.fail_after(1, each(BusFault.all))
  expect rig.apply([:fire("stop"), :pause(5), :then, :fire("start"), :pause(7)]) fails Interrupted {
    steps_done: 2,
    ..,
  }

  expect rig.block.take_events().last() == :bus_failed(0x10)
}
