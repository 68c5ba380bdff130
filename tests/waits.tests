// Reads that repeat until a field has a value.

import fieldplan { Change, GaveUp, Interrupted }
import fieldplan/simulator { BusFault, Event }
import ./support/rig { Rig, take_traffic }
import ./support/slow_drive { slow_rig }

fn rig_ready_at_third_read() -> Rig {
  var rig = slow_rig()
  rig.block.poke_before_read("ready", 1, nth: 3)
  rig.block.poke_before_read("level", 9, nth: 3)
  rig
}

fn rig_with_alarms() -> Rig {
  var rig = slow_rig()
  rig.block.poke("busy", 1)
  rig.block.poke("alarms", 1)
  rig.block.poke("heat", 2)
  rig.block.poke_before_read("alarms", 4, nth: 2)
  rig.block.poke_before_read("busy", 0, nth: 3)
  rig.block.poke_before_read("heat", 7, nth: 3)
  rig
}

fn watch_alarms(tries: u64) -> List<Change> {
  [:get("alarms"), :get("heat"), :wait("busy", 0, tries, 0)]
}

test "a change after a wait takes its neighbor from the read that matched" {
  var rig = rig_ready_at_third_read()
  plan = rig.driver.plan([:fire("restart"), :wait("ready", 1, 3, 100), :set("fan", 3)])
  expect plan.steps().map(step => "{step}") == [
    "write 0x10 <- 0x80, keeping bits 0x07",
    "read 0x12 until ready is 1 (tries: 3, pause: 100 us)",
    "write 0x12 <- 0x06, keeping bits 0xf0",
  ]

  expect rig.run(plan) == [1]
  expect take_traffic(edit rig.block) == [
    :wrote(0x10, 0x81),
    :read(0x12, 0x00),
    :paused(100),
    :read(0x12, 0x00),
    :paused(100),
    :read(0x12, 0x91),
    :wrote(0x12, 0x96),
  ]
}

test "a wait that runs out of tries stops the run, and teaches the driver nothing" {
  var rig = rig_ready_at_third_read()
  expect rig.apply([:fire("restart"), :wait("ready", 1, 2, 100), :set("fan", 3)]) fails GaveUp {
    field: "ready",
    steps_done: 1,
    values: [0],
  }

  expect take_traffic(edit rig.block)
    == [:wrote(0x10, 0x81), :read(0x12, 0x00), :paused(100), :read(0x12, 0x00)]
  expect rig.driver.remembered("mode") is none
  expect rig.driver.remembered("level") is none
}

expect "{GaveUp { field: "ready", steps_done: 1, values: [0] }}"
  == "gave up waiting for ready after 1 step"

test "a read that doesn't match changes nothing that's remembered of its word" {
  var rig = slow_rig()
  rig.driver.assume("level", 5)
  expect rig.apply([:get("level"), :wait("ready", 1, 1, 100)]) fails GaveUp { values: [0, 0], .. }
  rig.block.fail_after(1, each(BusFault.all))
  expect rig.apply([:wait("ready", 1, 3, 100)]) fails Interrupted { steps_done: 0, values: [0] }
  expect rig.driver.remembered("level") == 5
  expect rig.driver.remembered("fan") is none
}

test "a wait that matches at once makes one read and no pause, even for a remembered field" {
  var rig = slow_rig()
  expect rig.apply([:wait("mode", 1, u64.max_value(), 100)]) == [1]
  expect take_traffic(edit rig.block) == [:read(0x10, 0xe1)]
}

test "the gets before a wait collect its reads' flags, and take the rest from the last" {
  var rig = rig_with_alarms()
  expect rig.apply(watch_alarms(9)) == [5, 7, 0]
  expect take_traffic(edit rig.block) == [:read(0x14, 0x23), :read(0x14, 0x29), :read(0x14, 0x70)]
}

test "flags that don't clear when read aren't collected" {
  var rig = slow_rig()
  rig.block.poke("faults", 1)
  rig.block.poke_before_read("faults", 2, nth: 2)
  expect rig.apply([:wait("faults", 2, 2, 0)]) == [2]
}

test "the flags that a wait has cleared are handed back if it gives up" {
  var rig = rig_with_alarms()
  expect rig.apply(watch_alarms(2)) fails GaveUp { field: "busy", steps_done: 0, values: [5, 2, 1] }
}

test "the flags that a wait has cleared are handed back if the bus fails" {
  var rig = rig_with_alarms()
  rig.block.fail_after(2, :request_lost)
  expect rig.apply(watch_alarms(9)) fails Interrupted { steps_done: 0, values: [5, 2, 1] }
  expect take_traffic(edit rig.block) == [:read(0x14, 0x23), :read(0x14, 0x29), :bus_failed(0x14)]
}

test "a wait whose first read fails has no values" {
  var rig = rig_with_alarms()
  rig.block.fail_after(0, :request_lost)
  expect rig.apply(watch_alarms(9)) fails Interrupted { steps_done: 0, values: [] }
  expect take_traffic(edit rig.block) == [:bus_failed(0x14)]
}

test "a sequence with a wait is refused whole" {
  var rig = slow_rig()
  idle: Change = :wait("busy", 0, 3, 0)
  expect rig.apply([:pause(5), :set("mode", 2), idle]) fails :would_clear("alarms")
  expect rig.apply([:get("alarms"), :then, idle]) fails :would_clear("alarms")
  expect rig.apply([idle, :get("alarms")]) fails :would_clear("alarms")
  expect rig.apply([
    :fire("stop"),
    :wait("ready", 1, 3, 0),
    :set("speed", 3),
  ]) fails :unreadable_neighbor("ramp")
  expect rig.apply([:wait("speed", 1, 3, 0)]) fails :wrong_kind("speed", :write_only)
  expect rig.apply([:wait("ready", 2, 3, 0)]) fails :too_large("ready", 2)
  expect rig.apply([:wait("ready", 1, 0, 0)]) fails :no_tries("ready")
  expect rig.block.take_events() == []
}

test "a saved plan starts its wait afresh on every run" {
  var rig = slow_rig()
  rig.block.poke("alarms", 1)
  rig.block.poke_before_read("alarms", 2, nth: 2)
  rig.block.poke_before_read("alarms", 4, nth: 3)
  plan = rig.driver.plan([:clear("alarms"), :wait("alarms", 6, 3, 0)])
  expect rig.run(plan) == [6]
  expect take_traffic(edit rig.block) == [:read(0x14, 0x02), :read(0x14, 0x04), :read(0x14, 0x08)]

  expect rig.run(plan) fails GaveUp { field: "alarms", steps_done: 1, values: [0] }
  expect take_traffic(edit rig.block) == List.filled(4, Event.read(0x14, 0x00))
}
