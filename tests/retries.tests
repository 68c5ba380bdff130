// Accesses that are tried again when the bus drops them.

import fieldplan { Bus, Change, GaveUp, Interrupted }
import fieldplan/simulator { Block, BusFault, Event }
import ./support/rig { Rig, take_traffic }
import ./support/scripted_bus { ScriptedBus }
import ./support/slow_drive { slow_layout, slow_rig }

// A new block in which `level` is 9, and a driver that has been told of the reset.
fn remote_rig() -> Rig {
  var rig = slow_rig()
  rig.block.poke("level", 9)
  rig
}

fn rig_with_retries(retries: u64) -> Rig {
  var rig = remote_rig()
  rig.driver.set_retries(retries)
  rig
}

fn start_up() -> List<Change> {
  [:set("gain", 5), :set("speed", 3), :set("ramp", 1), :set("limit", 4)]
}

test "a write that's lost is sent again, and its fields are remembered" {
  var rig = rig_with_retries(each(2, u64.max_value()))
  rig.block.fail_after(0, :request_lost)
  expect rig.apply([:set("gain", 5)]) == []
  expect take_traffic(edit rig.block) == [:bus_failed(0x18), :wrote(0x18, 0x25)]
  expect rig.block.peek("gain") == 5 and rig.block.peek("limit") == 2
  expect rig.driver.remembered("gain") == 5 and rig.driver.remembered("limit") == 2
}

test "a write that never gets through interrupts the run" {
  var rig = rig_with_retries(2)
  rig.block.fail_after(1, :request_lost, times: 3)
  expect rig.apply(start_up()) fails Interrupted { steps_done: 1, values: [] }
  expect take_traffic(edit rig.block)
    == [Event.wrote(0x18, 0x25)] + List.filled(3, Event.bus_failed(0x16))
  expect rig.driver.remembered("gain") == 5
  expect rig.driver.remembered("speed") is none
}

test "the run goes on if the last attempt that's allowed gets through" {
  var rig = rig_with_retries(3)
  rig.block.fail_after(1, :request_lost, times: 3)
  expect rig.apply(start_up()) == []
  expect take_traffic(edit rig.block) == [
    :wrote(0x18, 0x25),
    :bus_failed(0x16),
    :bus_failed(0x16),
    :bus_failed(0x16),
    :wrote(0x16, 0x13),
    :wrote(0x18, 0x45),
  ]

  expect rig.driver.remembered("speed") == 3
}

test "a saved plan uses the retries that the driver has when it's run" {
  var rig = remote_rig()
  plan = rig.driver.plan([:set("gain", 5)])
  expect plan.steps().size == 1
  rig.block.fail_after(0, :reply_lost)
  expect rig.run(plan) fails Interrupted { steps_done: 0, values: [] }
  expect take_traffic(edit rig.block) == [:wrote(0x18, 0x25), :bus_failed(0x18)]
  expect rig.driver.remembered("gain") is none

  rig.driver.set_retries(1)
  rig.block.fail_after(0, :reply_lost)
  expect rig.run(plan) == []
  expect take_traffic(edit rig.block) == [:wrote(0x18, 0x25), :bus_failed(0x18), :wrote(0x18, 0x25)]

  rig.driver.set_retries(0)
  rig.block.fail_after(0, each(BusFault.all))
  expect rig.run(plan) fails Interrupted { steps_done: 0, values: [] }
}

test "retries don't change what's planned or refused" {
  var rig = rig_with_retries(5)
  expect rig.driver.plan(start_up()).steps() == remote_rig().driver.plan(start_up()).steps()
  expect rig.apply([:set("gain", 5), :set("speed", 3)]) fails :unreadable_neighbor("ramp")
  expect rig.block.take_events() == []
}

test "a write is tried again if the call broke" with Bus = Block(slow_layout()) {
  var driver = rig_with_retries(1).driver
  Bus.write.answer_next(:malformed)
  expect driver.apply([:set("gain", 5)]) == []
  expect Bus.write.calls.map(call => call.args.value) == [0x25, 0x25]
}

test "a write that's canceled isn't tried again" with Bus = Block(slow_layout()) {
  var driver = rig_with_retries(5).driver
  Bus.write.answer_next(:failed)
  Bus.write.answer_next(each(:canceled, :timed_out))
  expect driver.apply([:set("gain", 5)]) fails Interrupted { steps_done: 0, values: [] }
  expect Bus.write.calls.size == 2
}

test "a read whose reply is lost is made again" {
  var rig = rig_with_retries(1)
  rig.block.fail_after(0, :reply_lost)
  expect rig.apply([:set("fan", 3)]) == []
  expect take_traffic(edit rig.block)
    == [:read(0x12, 0x90), :bus_failed(0x12), :read(0x12, 0x90), :wrote(0x12, 0x96)]
}

test "a read that never gets through interrupts the run, with the values so far" {
  var rig = rig_with_retries(2)
  rig.block.fail_after(1, :request_lost, times: 3)
  expect rig.apply([:get("limit"), :set("fan", 3)]) fails Interrupted { steps_done: 1, values: [2] }
  expect take_traffic(edit rig.block)
    == [Event.read(0x18, 0x21)] + List.filled(3, Event.bus_failed(0x12))
}

test "forgetting leaves the retries alone" {
  var rig = rig_with_retries(1)
  rig.driver.forget()
  rig.block.fail_after(0, :request_lost)
  expect rig.apply([:set("gain", 5)]) == []
  expect take_traffic(edit rig.block) == [:bus_failed(0x18), :read(0x18, 0x21), :wrote(0x18, 0x25)]
}

test "a broken read is retried, and a canceled one isn't" with Bus = Block(slow_layout()) {
  var driver = rig_with_retries(5).driver
  Bus.read.answer_next(:malformed)
  Bus.read.answer_next(each(:canceled, :timed_out))
  expect driver.apply([:get("level")]) fails Interrupted { steps_done: 0, values: [] }
  expect Bus.read.calls.size == 2
}

// Loses every other request, beginning with the first.
fn lossy_bus() -> ScriptedBus {
  faults = List.filled_by(20, at => if at % 2 == 0 { some(BusFault.request_lost) } else { none })
  ScriptedBus { block: remote_rig().block, faults }
}

test "each access has its own allowance" {
  var driver = rig_with_retries(1).driver, bus = lossy_bus()
  with Bus = edit bus {
    expect driver.apply([:get("level"), :set("gain", 5), :pause(10), :get("limit")]) == [9, 2]
  }

  expect take_traffic(edit bus.block) == [
    :bus_failed(0x12),
    :read(0x12, 0x90),
    :bus_failed(0x18),
    :wrote(0x18, 0x25),
    :paused(10),
    :bus_failed(0x18),
    :read(0x18, 0x25),
  ]
}

test "each of a wait's reads has its own allowance, and is retried after the pause" {
  var driver = rig_with_retries(1).driver, bus = lossy_bus()
  bus.block.poke_before_read("ready", 1, nth: 2)
  with Bus = edit bus { expect driver.apply([:wait("ready", 1, 4, 100)]) == [1] }
  expect take_traffic(edit bus.block) == [
    :bus_failed(0x12),
    :paused(100),
    :read(0x12, 0x90),
    :paused(100),
    :bus_failed(0x12),
    :paused(100),
    :read(0x12, 0x91),
  ]
}

// `ready` is 1, and the first three requests are lost.
fn rig_on_a_bad_link(retries: u64) -> Rig {
  var rig = rig_with_retries(retries)
  rig.block.poke("ready", 1)
  rig.block.fail_after(0, :request_lost, times: 3)
  rig
}

test "a bad link doesn't cut a wait's time short" {
  var rig = rig_on_a_bad_link(retries: 3)
  expect rig.apply([:wait("ready", 1, 5, 100)]) == [1]
  expect take_traffic(edit rig.block) == [
    :bus_failed(0x12),
    :paused(100),
    :bus_failed(0x12),
    :paused(100),
    :bus_failed(0x12),
    :paused(100),
    :read(0x12, 0x91),
  ]
}

test "a wait makes no pause after its last attempt, when its retries or its tries run out" {
  (retries, tries) = each((2, 5), (5, 3))
  var rig = rig_on_a_bad_link(u64(retries))
  expect rig.apply([:wait("ready", 1, u64(tries), 100)]) fails Interrupted {
    steps_done: 0,
    values: [],
  }

  expect take_traffic(edit rig.block)
    == [:bus_failed(0x12), :paused(100), :bus_failed(0x12), :paused(100), :bus_failed(0x12)]
}

test "a pause that's cut short after a failed attempt ends the wait"
    with Bus = Block(slow_layout()) {
  var driver = rig_with_retries(5).driver
  Bus.fail_after(1, :request_lost)
  Bus.pause.answer_next(:done)
  Bus.pause.answer_next(:canceled)
  expect driver.apply([:wait("ready", 1, 5, 100)]) fails Interrupted { steps_done: 0, values: [0] }
  expect Bus.read.calls.size == 2
}

test "retries don't make a wait read more often than its tries" {
  var rig = rig_with_retries(5)
  wait: Change = :wait("ready", 1, 3, 0)
  rig.block.fail_after(0, :reply_lost, times: 2)
  expect rig.apply([wait]) fails GaveUp { field: "ready", steps_done: 0, values: [0] }
  expect rig.block.take_events().count(event => event is :read(_, _)) == 3

  rig.block.fail_after(1, :reply_lost, times: 2)
  expect rig.apply([wait]) fails Interrupted { steps_done: 0, values: [0] }
  expect rig.block.take_events().count(event => event is :read(_, _)) == 3
}
