// Waits that confirm a reset, because their reads are the next accesses after it.

import fieldplan { Bus, Change, Driver, GaveUp, Interrupted }
import fieldplan/simulator { Block }
import ./support/rig { take_traffic }
import ./support/slow_drive { slow_layout, slow_rig }

fn remembered_fields(driver: Driver) -> List<Text> {
  names = slow_layout().words.flat_map(word => word.fields.map(field => field.name))
  names.filter(name => driver.remembered(name) is not none)
}

test "a restart that the block ignored isn't believed" with Bus = Block(slow_layout()) {
  var driver = slow_rig().driver
  _ = driver.apply([:set("limit", 7)])
  expect Bus.take_events() == [:wrote(0x18, 0x71), :changed("limit", 2, 7)]

  // The block never gets this write.
  Bus.write.answer_next(:done)
  expect driver.apply([:fire("restart"), :wait("ready", 1, 3, 10)]) fails GaveUp {
    field: "ready",
    steps_done: 1,
    values: [0],
  }

  expect remembered_fields(driver) == []
  _ = Bus.take_events()
  _ = driver.apply([:set("gain", 5)])
  expect Bus.take_events() == [:read(0x18, 0x71), :wrote(0x18, 0x75), :changed("gain", 1, 5)]
}

test "everything is forgotten if the bus fails before a restart is confirmed" {
  var rig = slow_rig()
  rig.block.fail_after(1, :request_lost)
  changes: List<Change> = [:fire("restart"), :pause(50), :wait("ready", 1, 3, 10)]
  expect rig.apply(changes) fails Interrupted { steps_done: 2, values: [] }
  expect remembered_fields(rig.driver) == []
}

test "so it is if a pause is cut short before the wait" with Bus = Block(slow_layout()) {
  var driver = slow_rig().driver
  Bus.pause.answer_next(:canceled)
  changes: List<Change> = [:fire("restart"), :pause(50), :then, :wait("ready", 1, 3, 10)]
  expect driver.apply(changes) fails Interrupted { steps_done: 1, values: [] }
  expect remembered_fields(driver) == []
}

test "a wait that follows another access doesn't confirm the restart, and forgets nothing" {
  var rig = slow_rig()
  changes: List<Change> = [:fire("restart"), :set("gain", 5), :wait("ready", 1, 2, 10)]
  expect rig.apply(changes) fails GaveUp { steps_done: 2, .. }
  expect rig.driver.remembered("gain") == 5 and rig.driver.remembered("limit") == 2
}

test "a restart stays believed once its wait has matched, or if it has none" {
  var rig = slow_rig()
  _ = rig.apply([:set("limit", 7)])
  between: Change = each(:wait("ready", 0, 1, 0), :get("ready"))
  changes: List<Change> = [:fire("restart"), between, :wait("ready", 1, 2, 10)]
  expect rig.apply(changes) fails GaveUp { steps_done: 2, .. }
  expect rig.driver.remembered("limit") == 2
}

test "a wait in a request of its own confirms nothing, so the restart stays believed" {
  var rig = slow_rig()
  _ = rig.apply([:set("limit", 7)])
  _ = rig.apply([:fire("restart")])
  expect rig.apply([:wait("ready", 1, 2, 10)]) fails GaveUp { steps_done: 0, values: [0], .. }
  expect rig.driver.remembered("limit") == 2
}

test "each restart in a request is confirmed by its own wait" {
  var rig = slow_rig()
  first: List<Change> = [:fire("restart"), :wait("ready", 0, 1, 0), :set("limit", 7)]
  second: List<Change> = [:fire("restart"), :then, :pause(5), :wait("ready", 1, 2, 10)]
  expect rig.apply(first + second) fails GaveUp { steps_done: 5, values: [0, 0], .. }
  expect take_traffic(edit rig.block) == [
    :wrote(0x10, 0x81),
    :read(0x12, 0x00),
    :wrote(0x18, 0x71),
    :wrote(0x10, 0x81),
    :paused(5),
    :read(0x12, 0x00),
    :paused(10),
    :read(0x12, 0x00),
  ]

  expect remembered_fields(rig.driver) == []
}

test "a saved plan whose restart wasn't confirmed is refused, and a new one reads again" {
  var rig = slow_rig()
  plan = rig.driver.plan([:fire("restart"), :wait("ready", 1, 2, 10)])
  expect rig.run(plan) fails GaveUp { steps_done: 1, .. }
  _ = rig.block.take_events()

  expect rig.run(plan) fails :forgotten("mode")
  expect rig.block.take_events() == []
  _ = rig.apply([:fire("restart")])
  expect take_traffic(edit rig.block) == [:read(0x10, 0xe1), :wrote(0x10, 0x81)]
}

// Makes the nth read of 0x12 from now show this word.
fn show_at_read(edit block: Block, word: u64, nth: Int) {
  block.poke_before_read("ready", word & 1, nth)
  block.poke_before_read("fan", (word >> 1) & 7, nth)
  block.poke_before_read("level", word >> 4, nth)
}

test "a block that reads as all ones while it starts is waited for" {
  var rig = slow_rig()
  show_at_read(edit rig.block, 0xff, nth: 1)
  show_at_read(edit rig.block, 0x01, nth: 2)
  expect rig.apply([:fire("restart"), :wait("ready", 1, 5, 100), :set("fan", 3)]) == [1]
  expect take_traffic(edit rig.block)
    == [:wrote(0x10, 0x81), :read(0x12, 0xff), :paused(100), :read(0x12, 0x01), :wrote(0x12, 0x06)]
}

test "a lost read and then one of all ones each use a try, and the restart is still confirmed" {
  var rig = slow_rig()
  rig.driver.set_retries(1)
  rig.block.fail_after(1, :request_lost)
  show_at_read(edit rig.block, 0xff, nth: 1)
  show_at_read(edit rig.block, 0x01, nth: 2)
  expect rig.apply([:fire("restart"), :wait("ready", 1, 3, 10), :set("gain", 5)]) == [1]
  expect rig.block.take_events() == [
    :wrote(0x10, 0x81),
    :fired("restart", 1),
    :reset,
    :bus_failed(0x12),
    :paused(10),
    :read(0x12, 0xff),
    :paused(10),
    :read(0x12, 0x01),
    :wrote(0x18, 0x25),
    :changed("gain", 1, 5),
  ]
}

test "a word that stays all ones only matches in a wait that doesn't confirm a restart" {
  var rig = slow_rig()
  show_at_read(edit rig.block, 0xff, nth: 1)
  ready: Change = :wait("ready", 1, 2, 100)
  expect rig.apply([:fire("restart"), ready]) fails GaveUp { steps_done: 1, values: [1], .. }
  expect take_traffic(edit rig.block)
    == [:wrote(0x10, 0x81), :read(0x12, 0xff), :paused(100), :read(0x12, 0xff)]

  expect rig.apply([ready]) == [1]
  expect take_traffic(edit rig.block) == [:read(0x12, 0xff)]

  show_at_read(edit rig.block, 0xff, nth: 1)
  expect rig.apply([:fire("restart"), :wait("mode", 1, 1, 0), ready]) == [1, 1]
}

test "the flags of a read that's all ones are handed back" with Bus = Block(slow_layout()) {
  var driver = slow_rig().driver
  Bus.read.answer_next(:value(0xff))
  Bus.poke_before_read("busy", 1, nth: 1)
  changes: List<Change> = [:fire("restart"), :get("alarms"), :get("heat"), :wait("busy", 1, 2, 0)]
  expect driver.apply(changes) == [7, 0, 1]
}

test "it's each read that's judged, and not the flags collected" with Bus = Block(slow_layout()) {
  var driver = slow_rig().driver
  Bus.read.answer_next(:value(0xff))
  Bus.read.answer_next(:value(0xf1))
  expect driver.apply([:fire("restart"), :get("alarms"), :wait("busy", 1, 2, 0)]) == [7, 1]
  expect Bus.read.calls.size == 2
}

test "a wait can match later on the flags of a read that was all ones"
    with Bus = Block(slow_layout()) {
  var driver = slow_rig().driver
  Bus.read.answer_next(:value(0xff))
  expect driver.apply([:fire("restart"), :wait("alarms", 7, 3, 10)]) == [7]
  expect Bus.read.calls.map(call => call.result) == [some(:value(0xff)), some(:value(0x00))]
}
