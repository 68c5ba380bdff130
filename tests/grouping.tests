// What `group_by_word` moves, and what it moves nothing across.

import fieldplan { Change, Driver }
import ./support/drive { control, drive_layout, motion, tuning }
import ./support/slow_drive { slow_rig }
import ./support/trimmed_drive { trimmed_rig }

test "grouped by word, scattered changes take one write for each word" {
  driver = Driver(drive_layout())
  changes: List<Change> = [
    :set("mode", 1),
    :set("gain", 1),
    :set("speed", 9),
    :set("damping", 2),
    :fire("start"),
  ]

  expect driver.plan(changes) fails :unreadable_neighbor("damping")
  expect driver.plan(driver.group_by_word(changes)).steps() == [
    :write(motion, 9, 0),
    :read(tuning),
    :write(tuning, 0x21, 0xf00),
    :read(control),
    :write(control, 0x8089, 0x0f04),
  ]
}

test "grouping keeps the order within a word" {
  driver = Driver(drive_layout())
  expect driver.group_by_word([]) == []
  expect driver.group_by_word([:set("speed", 2), :get("speed"), :get("mode"), :set("speed", 1)])
    == [:get("mode"), :set("speed", 2), :get("speed"), :set("speed", 1)]
}

test "grouping moves no setting past a trigger" {
  changes: List<Change> = each(
    [:fire("stop"), :set("gain", 5), :fire("start")],
    [:set("gain", 4), :fire("start"), :set("gain", 5)],
  )

  expect slow_rig().driver.group_by_word(changes) == changes
}

test "the changes on each side of a trigger are still grouped" {
  expect slow_rig().driver.group_by_word([
    :set("mode", 2),
    :set("gain", 4),
    :set("fan", 1),
    :set("limit", 3),
    :fire("start"),
    :set("gain", 5),
    :set("fan", 2),
    :set("limit", 6),
  ])
    == [
      :set("fan", 1),
      :set("gain", 4),
      :set("limit", 3),
      :set("mode", 2),
      :fire("start"),
      :set("fan", 2),
      :set("gain", 5),
      :set("limit", 6),
    ]
}

test "values come back in the order of the grouped list" {
  var rig = slow_rig()
  rig.block.poke("level", 9)
  grouped = rig.driver.group_by_word([:get("level"), :get("limit"), :get("fan")])
  expect rig.apply(grouped) == [2, 9, 0]
}

test "grouping moves no change across a restart" {
  changes: List<Change> = [
    :set("speed", 5),
    :set("mode", 2),
    :set("ramp", 2),
    :fire("restart"),
    :set("speed", 6),
  ]
  expect trimmed_rig().driver.group_by_word(changes)
    == [:set("speed", 5), :set("ramp", 2), :set("mode", 2), :fire("restart"), :set("speed", 6)]
}

test "grouping moves no change across a then or a pause" {
  gap: Change = each(:then, :pause(0), :pause(5))
  changes: List<Change> = [gap, :set("mode", 2), :set("fan", 1), gap, gap, :set("enable", 1), gap]
  expect slow_rig().driver.group_by_word(changes) == changes
}

test "grouping moves no change across a wait" {
  ready: Change = :wait("ready", 1, 3, 0)
  expect slow_rig().driver.group_by_word([
    :set("mode", 2),
    :set("fan", 1),
    :set("enable", 1),
    :then,
    :set("fan", 2),
    :set("mode", 3),
    :set("level", 4),
    ready,
    :set("mode", 0),
  ])
    == [
      :set("fan", 1),
      :set("mode", 2),
      :set("enable", 1),
      :then,
      :set("mode", 3),
      :set("fan", 2),
      :set("level", 4),
      ready,
      :set("mode", 0),
    ]
}

test "grouping brings a get to the wait whose reads it can share" {
  idle: Change = :wait("busy", 0, 3, 0)
  expect slow_rig().driver.group_by_word([:get("alarms"), :set("mode", 2), idle, :get("heat")])
    == [:set("mode", 2), :get("alarms"), idle, :get("heat")]
}
