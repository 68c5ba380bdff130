// The steps that a request is planned as, and why one is refused.

import fieldplan { Change, Driver, Field, Layout, Step, Word }
import ./support/drive { control, drive_layout, motion, power, thermal, tuning }

fn steps(changes: [Change]) -> List<Step> { Driver(drive_layout()).plan(changes).steps() }

test "a field with no neighbors is just written" {
  expect steps([:set("speed", 1500)]) == [:write(motion, 1500, 0)]
}

test "changes to one word share a read and a write" {
  expect steps([:set("mode", 2), :clear_bits("faults", 0b100), :fire("start")])
    == [:read(control), :write(control, 0x80ca, 0x0f04)]
}

test "the order is kept, and a word that's written twice is read once" {
  expect steps([:set("mode", 1), :set("speed", 9), :fire("start")]) == [
    :read(control),
    :write(control, 0x8081, 0x0f04),
    :write(motion, 9, 0),
    :write(control, 0x8088, 0x0f07),
  ]
}

test "a field that's named twice is written twice" {
  expect steps([:set("speed", 1), :set("speed", 0)]) == [:write(motion, 1, 0), :write(motion, 0, 0)]
}

test "a read stays on its side of a write" {
  expect steps([:get("speed"), :set("speed", 1), :get("speed")])
    == [:read(motion), :write(motion, 1, 0), :read(motion)]
}

test "a fault that's cleared after a start is still raised when it fires" {
  expect steps([:fire("start"), :clear("faults")])
    == [:read(control), :write(control, 0x8088, 0x0f07), :write(control, 0x80f0, 0x0f07)]
}

test "a trigger can't take a neighbor that it lacks from a later change" {
  expect steps([
    :set("gain", 1),
    :fire_with("command", 3),
    :set("damping", 2),
  ]) fails :unreadable_neighbor("damping")
  expect steps([:set("gain", 1), :set("damping", 2), :fire_with("command", 3)])
    == [:read(tuning), :write(tuning, 0x3021, 0xf00)]
}

test "asking for nothing takes no steps" {
  expect steps([]) == []
  expect steps([:clear_bits("faults", 0)]) == []
}

test "clearing no flags doesn't split the changes around it" {
  expect steps([:set("fan", 3), :clear_bits("faults", 0), :set("derating", 1)])
    == [:write(thermal, 0x13, 0)]
}

test "a neighbor isn't read at the cost of a flag" {
  expect steps([:set("fan", 3)]) fails :unsafe_to_read("derating", "overheated")
  expect steps([:set("fan", 3), :set("derating", 1)]) == [:write(thermal, 0x13, 0)]
  expect steps([:get("overheated"), :clear("fan_failed"), :set("fan", 3)])
    == [:read(thermal), :write(thermal, 0x03, 0xf0)]
}

test "a read mustn't clear a flag that it doesn't name" {
  expect steps([:get("temperature")]) fails :would_clear("overheated")
  expect steps([each(:get("overheated"), :clear("overheated"))]) fails :would_clear("fan_failed")
}

test "a write-only neighbor has to have been set" {
  expect steps([:set("gain", 1)]) fails :unreadable_neighbor("damping")
  expect steps([:set("gain", 1), :set("damping", 2), :set("gain", 3)])
    == [:read(tuning), :write(tuning, 0x21, 0xf00), :write(tuning, 0x03, 0xff0)]
}

test "a live neighbor has to be set in every write, even if it was just set or read" {
  expect steps([:set("enabled", 1), :set("limit", 2)]) == [:write(power, 0x05, 0)]
  expect steps([:get("enabled"), :set("limit", 2)]) fails :live_neighbor("enabled")
  expect steps([:set("enabled", 1), :set("limit", 2), :set("limit", 3)]) fails :live_neighbor(
    "enabled"
  )
}

test "reserved bits that have to be kept count as a neighbor" {
  fields: List<Field> = [
    Field { name: "on", kind: :setting, at: 0 },
    Field { name: "fault", kind: :clear_on_read, at: 1 },
  ]

  driver = Driver(Layout([Word { address: 1, width: 8, fields, must_keep: 0xfc }]))
  expect driver.plan([:set("on", 1)]) fails :unsafe_to_read("reserved bit 2 of word 0x01", "fault")
}
