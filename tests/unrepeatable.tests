// Accesses that could do harm a second time, and so aren't retried.

import fieldplan { Change, Interrupted }
import fieldplan/simulator { BusFault }
import ./support/drive { control, power, thermal }
import ./support/rig { Rig }
import ./support/slow_drive { slow_rig }

// The driver has retries, and remembers all that a write to `control` needs.
fn retrying_rig() -> Rig {
  var rig = Rig()
  rig.driver.set_retries(5)
  _ = rig.apply([:get("mode")])
  _ = rig.block.take_events()
  rig
}

test "a trigger isn't fired twice" {
  var rig = retrying_rig()
  rig.block.fail_after(0, :reply_lost)
  expect rig.apply([:set("mode", 2), :fire("start")]) fails Interrupted { steps_done: 0, .. }
  expect rig.block.take_events()
    == [:wrote(control, 0x858a), :changed("mode", 0, 2), :fired("start", 1), :bus_failed(control)]
}

test "a reset isn't fired twice, and one that may have fired leaves nothing remembered" {
  var rig = slow_rig()
  rig.driver.set_retries(5)
  fault = each(BusFault.all)
  rig.block.fail_after(0, fault)
  expect rig.apply([:fire("restart")]) fails Interrupted { steps_done: 0, .. }
  expect rig.block.take_events().count(event => event is :reset)
    == if fault is :reply_lost { 1 } else { 0 }
  expect rig.driver.remembered("mode") is none
}

test "a flag isn't cleared twice, since it may have been raised again" {
  var rig = retrying_rig()
  change: Change = each(:clear("faults"), :clear_bits("faults", 1), :clear("stalled"))
  rig.block.fail_after(0, :reply_lost)
  expect rig.apply([change]) fails Interrupted { steps_done: 0, .. }
  expect rig.block.take_events() is [:wrote(_, _), :bus_failed(_)]
}

test "a live field isn't set twice, since the block may have tripped" {
  var rig = retrying_rig()
  rig.block.fail_after(0, :reply_lost)
  expect rig.apply([:set("enabled", 1), :set("limit", 0)]) fails Interrupted { steps_done: 0, .. }
  expect rig.block.take_events()
    == [:wrote(power, 1), :changed("enabled", 0, 1), :bus_failed(power)]
}

test "a read that may have lost a flag interrupts the run, and isn't made again" {
  var rig = retrying_rig()
  rig.block.poke("overheated", 1)
  change: Change = each(:get("overheated"), :clear("overheated"), :wait("overheated", 0, 9, 0))
  rig.block.fail_after(0, :reply_lost)
  expect rig.apply([:clear("fan_failed"), change]) fails Interrupted { steps_done: 0, values: [] }
  expect rig.block.take_events()
    == [:read(thermal, 0x100), :cleared("overheated", 1), :bus_failed(thermal)]
}

test "a read of a live field, or of flags that it doesn't clear, is retried" {
  var rig = retrying_rig()
  field = each("enabled", "faults", "stalled")
  rig.block.poke(field, 1)
  rig.block.fail_after(0, :reply_lost)
  expect rig.apply([:get(field)]) == [1]
}

test "a write beside flags that clear when read is retried" {
  var rig = retrying_rig()
  rig.block.poke("overheated", 1)
  rig.block.fail_after(1, :reply_lost)
  expect rig.apply([:get("overheated"), :get("fan_failed"), :set("fan", 3)]) == [1, 0]
}

test "a write that leaves its word's trigger and flags alone is retried" {
  var rig = retrying_rig()
  rig.block.poke("faults", 0b111)
  rig.block.poke("stalled", 1)
  rig.block.fail_after(0, :reply_lost)
  expect rig.apply([:set("mode", 2), :clear_bits("faults", 0)]) == []
  expect rig.block.take_events() == [
    :wrote(control, 0x8582),
    :changed("mode", 0, 2),
    :bus_failed(control),
    :wrote(control, 0x8582),
  ]
}

test "a reset leaves the retries alone" {
  var rig = slow_rig()
  rig.driver.set_retries(1)
  rig.driver.assume_reset()
  rig.block.fail_after(1, each(BusFault.all))
  expect rig.apply([:fire("restart"), :set("mode", 2)]) == []
  expect rig.block.peek("mode") == 2
}
