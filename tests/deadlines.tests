// Runs whose deadline passes, or whose work is canceled.

import fieldplan { Bus, Change, Driver, Interrupted }
import tasks
import fieldplan/simulator { Block }
import ./support/drive { drive_layout, thermal }
import ./support/rig { Rig, take_traffic }
import ./support/slow_bus { LateAnswer, SlowBus, during_call }
import ./support/slow_drive { slow_layout, slow_rig }

fn running_rig() -> Rig {
  var rig = slow_rig()
  _ = rig.apply([:set("rpm", 100)])
  _ = rig.block.take_events()
  rig
}

// Asks for writes once it's too late, and then stops the motor in a cleanup.
fn work_too_late(edit rig: Rig) {
  expect tasks.sleep(1h) is not :woke
  expect rig.apply([:fire("restart")]) fails Interrupted { steps_done: 0, values: [] }
  expect rig.apply([:set("rpm", 50)]) fails Interrupted { steps_done: 0, values: [] }
  expect rig.block.take_events() == []
  expect rig.driver.remembered("rpm") == 100

  _ = as_cleanup(() => rig.apply([:fire("halt")]))
  expect take_traffic(edit rig.block) == [:wrote(0x1a, 0xe4)]
}

test "a write that's past its deadline isn't made, and doesn't get a stop refused" {
  var rig = running_rig()
  _ = tasks.within(1s, () => work_too_late(edit rig))
  _ = rig.apply([:fire("halt")])
  expect take_traffic(edit rig.block) == [:wrote(0x1a, 0xe4)]
}

test "nor does one whose work has been canceled" {
  var rig = running_rig()
  _ = tasks.race(() => work_too_late(edit rig), () => tasks.sleep(1s))
}

fn interrupt_the_first_write(edit driver: Driver, late: LateAnswer, steps_done: Size) {
  var bus = SlowBus { block: Block(slow_layout()), late }
  changes: List<Change> = [:set("gain", 5), :set("rpm", 50)]
  _ = tasks.within(during_call(1), () => {
    with Bus = edit bus {
      expect driver.apply(changes) fails Interrupted { steps_done, values: [] }
    }
  })

  expect take_traffic(edit bus.block) == [:wrote(0x18, 0x25)]
}

test "a write that's done as the deadline passes counts, and the next isn't made" {
  var driver = slow_rig().driver
  interrupt_the_first_write(edit driver, :finished, steps_done: 1)
  expect driver.remembered("gain") == 5 and driver.remembered("rpm") == 0
}

test "a write that the bus was given and didn't complete is forgotten, even with a retry unsent" {
  var driver = slow_rig().driver
  driver.set_retries(each(0, 3))
  interrupt_the_first_write(edit driver, each(:canceled, :failed), steps_done: 0)
  expect driver.remembered("gain") is none and driver.remembered("rpm") == 0
}

test "a deadline that passes during a read loses no flag, and nothing is written after it" {
  var driver = Driver(drive_layout())
  var bus = SlowBus { block: Block(drive_layout()), late: :finished }
  bus.block.poke("overheated", 1)
  changes: List<Change> = [:get("overheated"), :get("fan_failed"), :set("fan", 3)]
  _ = tasks.within(during_call(1), () => {
    with Bus = edit bus {
      expect driver.apply(changes) fails Interrupted { steps_done: 1, values: [1, 0] }
    }
  })

  expect bus.block.take_events() == [:read(thermal, 0x100), :cleared("overheated", 1)]
}

test "a pause that a deadline cuts short isn't done, and nothing is written after it" {
  var driver = Driver(drive_layout())
  var bus = SlowBus { block: Block(drive_layout()), late: :canceled }
  changes: List<Change> = [:pause(10_000), :pause(100_000), :set("speed", 3)]
  _ = tasks.within(during_call(2), () => {
    with Bus = edit bus {
      expect driver.apply(changes) fails Interrupted { steps_done: 1, values: [] }
    }
  })

  expect bus.block.take_events() == [:paused(10_000)]
}

test "a deadline that passes during a wait loses no flag, and ends its tries" {
  var driver = Driver(drive_layout())
  var bus = SlowBus { block: Block(drive_layout()), late: each(:finished, :canceled) }
  bus.block.poke("overheated", 1)
  changes: List<Change> = [
    :get("overheated"),
    :wait("fan_failed", 1, u64.max_value(), each(0, 100_000)),
    :set("fan", 3),
  ]
  _ = tasks.within(during_call(2), () => {
    with Bus = edit bus {
      expect driver.apply(changes) fails Interrupted { steps_done: 0, values: [1, 0] }
    }
  })

  expect not bus.block.take_events().any(event => event is :wrote(_, _))
}

test "a deadline or a cancel ends the retries, however many are left" {
  var driver = slow_rig().driver, bus = SlowBus { block: Block(slow_layout()), late: :canceled }
  driver.set_retries(u64.max_value())
  bus.block.fail_after(0, :request_lost, times: 1000)
  change: Change = each(:get("level"), :set("gain", 5))
  _ = tasks.within(during_call(3), () => {
    with Bus = edit bus {
      expect driver.apply([change]) fails Interrupted { steps_done: 0, .. }
    }
  })

  expect bus.calls == 3

  _ = tasks.race(
    () => {
      with Bus = edit bus {
        expect driver.apply([change]) fails Interrupted { steps_done: 0, .. }
      }
    },
    () => tasks.sleep(during_call(2)),
  )

  expect bus.calls == 5
}
