// What running a plan does to the block, now or later, and when the bus fails.

import fieldplan { Bus, Change, Driver, Field, Interrupted, Layout, Word }
import fieldplan/simulator { Block, BusFault }
import ./support/drive { control, drive_layout, motion, thermal }
import ./support/rig { Rig, take_traffic }
import ./support/slow_drive { slow_rig }

test "changing a setting leaves the faults beside it" {
  var rig = Rig()
  rig.block.poke("faults", 0b111)
  rig.block.poke("stalled", 1)
  rig.block.poke("reverse", 1)
  expect rig.apply([:set("mode", 2)]) == []
  expect rig.block.take_events()
    == [:read(control, 0x85fc), :wrote(control, 0x8586), :changed("mode", 0, 2)]
}

test "acknowledging the faults that were seen leaves one that came later" {
  var rig = Rig()
  rig.block.poke("faults", 0b001)
  seen = rig.apply([:get("faults")])[0]
  rig.block.poke("faults", 0b101)
  _ = rig.apply([:clear_bits("faults", seen)])
  expect rig.block.peek("faults") == 0b100
}

test "a remembered neighbor saves a read that would lose a flag" {
  var rig = Rig()
  rig.block.poke("derating", 7)
  rig.block.poke("temperature", 41)
  rig.block.poke("fan_failed", 1)
  expect rig.apply([:get("temperature"), :get("overheated"), :get("fan_failed")]) == [41, 0, 1]
  _ = rig.block.take_events()

  rig.block.poke("overheated", 1)
  _ = rig.apply([:set("fan", 3)])
  expect rig.block.take_events() == [:wrote(thermal, 0x73), :changed("fan", 0, 3)]
}

test "a refusal comes before any access, even for the changes ahead of it" {
  var rig = Rig()
  expect rig.apply([:set("mode", 1), :set("gain", 1)]) fails :unreadable_neighbor("damping")
  expect rig.block.take_events() == []
}

test "a plan that's run later keeps its neighbors' latest values" {
  var rig = Rig()
  _ = rig.apply([:set("gain", 1), :set("damping", 2)])
  plan = rig.driver.plan([:set("gain", 5)])
  _ = rig.apply([:set("damping", 9)])
  _ = rig.run(plan)
  expect rig.block.peek("gain") == 5 and rig.block.peek("damping") == 9
}

test "a plan runs on another block of the same layout, and on no other" {
  plan = Driver(drive_layout()).plan([:set("speed", 5)])
  var twin = Rig(), other = Rig(Layout(drive_layout().words[1..]))
  _ = twin.run(plan)
  expect twin.block.peek("speed") == 5
  expect other.run(plan) fails :wrong_layout
  expect other.block.take_events() == []
}

test "a plan is refused by a layout that differs in any one way" {
  low = Field { name: "low", kind: :setting, at: 0 }
  high = Field { name: "high", kind: :setting, at: 1 }
  top = u64.max_value()
  word = Word { address: top, width: 64, fields: [low, high], must_be_zero: top - 3 }
  var other = Rig(Layout([
    each(
      Word { ..word, address: top - 1 },
      Word { ..word, width: 8, must_be_zero: 0xfc },
      Word { ..word, must_be_zero: top - 7, must_be_one: 4 },
      Word { ..word, must_be_zero: top - 7, must_keep: 4 },
      Word { ..word, fields: [low, Field { ..high, kind: :clear_on_one }] },
      Word { ..word, fields: [Field { ..low, at: 1 }, Field { ..high, at: 0 }] },
      Word { ..word, fields: [Field { ..low, name: "high" }, Field { ..high, name: "low" }] },
    ),
  ]))

  expect other.run(Driver(Layout([word])).plan([:set("low", 1)])) fails :wrong_layout
}

test "a plan is refused by a layout that differs only in whether a trigger resets" {
  go = Field { name: "go", kind: :trigger, at: 0 }
  word = Word { address: 0, width: 1, fields: [go] }
  var other = Rig(Layout([Word { ..word, fields: [Field { ..go, resets: true }] }]))
  expect other.run(Driver(Layout([word])).plan([:fire("go")])) fails :wrong_layout
}

test "a field whose write failed is forgotten, and a plan that needs it is refused whole" {
  var rig = Rig()
  _ = rig.apply([:set("gain", 1), :set("damping", 2)])
  plan = rig.driver.plan([:set("speed", 1), :set("damping", 3)])
  rig.block.fail_after(0, each(BusFault.all))
  expect rig.apply([:set("gain", 4)]) fails Interrupted { steps_done: 0, .. }
  _ = rig.block.take_events()

  expect rig.run(plan) fails :forgotten("gain")
  expect rig.block.take_events() == []

  _ = rig.apply([:set("gain", 4)])
  _ = rig.run(plan)
  expect rig.block.peek("gain") == 4 and rig.block.peek("damping") == 3
}

test "a flag that was read before the bus failed isn't lost, and nothing follows the failure" {
  var rig = Rig()
  rig.block.poke("overheated", 1)
  rig.block.fail_after(1, each(BusFault.all))
  failing: Change = each(:set("speed", 0), :get("speed"))
  expect rig.apply([
    :get("overheated"),
    :get("fan_failed"),
    failing,
    :fire("start"),
  ]) fails Interrupted { steps_done: 1, values: [1, 0] }
  expect rig.block.take_events().last() == :bus_failed(motion)
}

test "a write that gets no answer counts as failed" with Bus = Block(drive_layout()) {
  var driver = Driver(drive_layout())
  _ = driver.apply([:set("gain", 1), :set("damping", 2)])
  Bus.write.answer_next(each(:timed_out, :canceled, :malformed))
  expect driver.apply([:set("gain", 4)]) fails Interrupted { steps_done: 0, .. }
  expect driver.plan([:set("damping", 3)]) fails :unreadable_neighbor("gain")
}

test "a trigger doesn't act on a value that's listed after it" {
  fields: List<Field> = [
    Field { name: "speed", kind: :setting, at: 0, width: 4 },
    Field { name: "preset", kind: :setting, at: 4, width: 3 },
    Field { name: "load", kind: :trigger, at: 7 },
  ]

  var rig = Rig(Layout([Word { address: 0, width: 8, fields, reset: 0x10 }]))
  _ = rig.apply([
    :set("speed", 5),
    :fire("load"),
    :set("preset", 2),
    :set("speed", 6),
    :fire("load"),
  ])

  // Preset 1 is loaded with 5, and then preset 2 with 6.
  writes = rig.block.take_events().filter(event => event is :wrote(_, _))
  expect writes == [:wrote(0, 0x95), :wrote(0, 0xa6)]
}

// The driver can't prevent this, so README.md warns of it.
test "getting a live field and setting it back undoes a trip that came in between" {
  var rig = slow_rig()
  rig.block.poke("run", 1)
  expect rig.apply([:set("dir", 1)]) fails :live_neighbor("run")
  expect rig.block.take_events() == []

  expect rig.apply([:get("run")]) == [1]
  rig.block.poke("run", 0)
  _ = rig.apply([:set("run", 1), :set("dir", 1)])
  expect take_traffic(edit rig.block) == [:read(0x1c, 0x01), :wrote(0x1c, 0x03)]
  expect rig.block.peek("run") == 1
}
