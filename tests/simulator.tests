// The simulated block, reached without a driver.

import fieldplan { Bus, Field, Layout, Word }
import fieldplan/simulator { Block, BusFault, Event, NotKept }
import ./support/drive { control, drive_layout, motion, thermal, tuning }

fn read_word(edit block: Block, address: u64) -> Bus.read {
  with Bus = edit block { Bus.read(address, 16) }
}

fn write_word(edit block: Block, address: u64, value: u64) -> Bus.write {
  with Bus = edit block { Bus.write(address, 16, value) }
}

test "writing back what was read erases a fault and fires a trigger" {
  var block = Block(drive_layout())
  block.poke("faults", 0b101)
  expect read_word(edit block, control) == :value(0x8558)
  expect write_word(edit block, control, 0x8558 | 2) == :done
  expect block.take_events() == [
    :read(control, 0x8558),
    :wrote(control, 0x855a),
    :changed("mode", 0, 2),
    :fired("start", 1),
    :cleared("faults", 0b101),
  ]
}

test "a word written from scratch erases a flag and breaks reserved bits" {
  var block = Block(drive_layout())
  block.poke("stalled", 1)
  expect write_word(edit block, control, 0x1000) == :done
  expect block.take_events()
    == [:wrote(control, 0x1000), :broke_reserved(control, 0x9500), :cleared("stalled", 1)]
}

test "a flag that clears when read survives a write, and is seen once" {
  var block = Block(drive_layout())
  block.poke("overheated", 1)
  block.poke("temperature", 1)
  expect write_word(edit block, thermal, each(0, 0xff00)) == :done
  expect read_word(edit block, thermal) == :value(0x0500)
  expect block.take_events().last() == :cleared("overheated", 1)
  expect read_word(edit block, thermal) == :value(0x0400)
}

test "a write-only field holds its value, but reads as junk" {
  var block = Block(drive_layout())
  expect write_word(edit block, tuning, 0x0321) == :done
  expect block.peek("gain") == 1 and block.peek("damping") == 2
  expect read_word(edit block, tuning) == :value(0xf3de)
}

test "an access that fits no word fails" {
  var block = Block(drive_layout())
  expect read_word(edit block, each(0x01, 0x08)) == :failed
  expect write_word(edit block, motion, 0x1_0001) == :failed
  expect block.peek("speed") == 0
}

test "a write whose reply is lost still takes effect" {
  fault = each(BusFault.all)
  var block = Block(drive_layout())
  block.fail_after(1, fault)
  expect write_word(edit block, motion, 1) == :done
  expect write_word(edit block, motion, 2) == :failed
  expect block.peek("speed") == if fault is :reply_lost { 2 } else { 1 }
  expect write_word(edit block, motion, 3) == :done
}

test "several accesses in a row can fail, and each failure is shown" {
  times = each(0..4)
  var block = Block(drive_layout())
  block.fail_after(1, :request_lost, times)
  for _ in 0..times + 2 { _ = read_word(edit block, motion) }
  expect block.take_events()
    == [Event.read(motion, 0)] + List.filled(times, Event.bus_failed(motion)) + [:read(motion, 0)]
}

test "reads and writes count toward one row of failures, which a new order replaces" {
  var block = Block(drive_layout())
  block.fail_after(0, :reply_lost, times: 9)
  expect write_word(edit block, motion, 1) == :failed
  expect read_word(edit block, motion) == :failed
  block.fail_after(0, :request_lost)
  expect write_word(edit block, motion, 2) == :failed
  expect read_word(edit block, motion) == :value(1)
}

test "only a value that fits a real field can be poked" {
  var block = Block(drive_layout())
  expect block.poke("", 1) fails :unknown_field("")
  expect block.poke("mode", 4) fails :too_large("mode", 4)
  expect block.poke_before_read("", 1, nth: 1) fails :unknown_field("")
  expect block.poke_before_read("mode", 4, nth: 1) fails :too_large("mode", 4)
  expect block.peek("mode") == 0
}

test "each planned poke is made once, just before its own read of the field's word" {
  var block = Block(drive_layout())
  block.poke_before_read("overheated", 1, nth: 3)
  block.poke_before_read("fan", 9, nth: 2)
  block.poke_before_read("fan", 2, nth: 2)
  block.poke_before_read("fan", 1, nth: 1)
  expect read_word(edit block, motion) == :value(0)
  expect write_word(edit block, thermal, 0) == :done
  expect block.peek("fan") == 0
  expect List.filled_by(4, _ => read_word(edit block, thermal))
    == [:value(0x001), :value(0x002), :value(0x102), :value(0x002)]
}

test "a planned poke counts the reads that reach the block, from when it's asked for" {
  fault = each(BusFault.all)
  var block = Block(drive_layout())
  expect read_word(edit block, motion) == :value(0)
  block.poke_before_read("speed", 7, nth: 2)
  block.fail_after(0, fault)
  expect read_word(edit block, motion) == :failed
  expect read_word(edit block, motion) == :value(if fault is :reply_lost { 7 } else { 0 })
  expect read_word(edit block, motion) == :value(7)
}

test "a planned poke survives a reset" {
  restart = Field { name: "restart", kind: :trigger, at: 0, width: 16, resets: true }
  word = Word { address: 0x20, width: 16, fields: [restart] }
  var block = Block(Layout(drive_layout().words + [word]))
  block.poke_before_read("speed", 7, nth: 2)
  expect read_word(edit block, motion) == :value(0)
  expect write_word(edit block, 0x20, 1) == :done
  expect block.take_events().last() == :reset
  expect read_word(edit block, motion) == :value(7)
}

test "a unit's own kept bits are read, and have to be written back" {
  var block = Block(drive_layout())
  block.poke_kept(control, 0x0c00)
  expect read_word(edit block, control) == :value(0x8c08)
  expect write_word(edit block, control, 0x8c80) == :done
  expect write_word(edit block, control, 0x8580) == :done
  expect block.take_events()[1..]
    == [:wrote(control, 0x8c80), :wrote(control, 0x8580), :broke_reserved(control, 0x0900)]
}

test "only bits that a real word keeps can be poked" {
  var block = Block(drive_layout())
  expect block.poke_kept(0x01, 0) fails NotKept { address: 0x01, bits: 0 }
  expect block.poke_kept(control, 0x0c01) fails NotKept { address: control, bits: 0x0c01 }
  expect read_word(edit block, control) == :value(0x8508)
}

test "any code of a resetting trigger makes every field as new, and spares the kept bits" {
  fields: List<Field> = [
    Field { name: "slope", kind: :setting, at: 0, width: 4 },
    Field { name: "restart", kind: :trigger, at: 4, width: 4, resets: true },
  ]

  word = Word { address: 0x20, width: 16, fields, must_keep: 0xff00, reset: 0x0001 }
  layout = Layout(drive_layout().words + [word])
  names = layout.words.flat_map(each_word => each_word.fields.map(field => field.name))
  var block = Block(layout)
  block.poke_kept(0x20, 0x7700)
  for name in names { block.poke(name, 1) }
  expect write_word(edit block, 0x20, 0x7702) == :done
  expect block.take_events() == [:wrote(0x20, 0x7702), :changed("slope", 1, 2)]

  code = u64(each(1..16))
  value = 0x7703 | (code << 4)
  expect write_word(edit block, 0x20, value) == :done
  expect block.take_events()
    == [:wrote(0x20, value), :changed("slope", 2, 3), :fired("restart", code), :reset]
  for name in names { expect block.peek(name) == Block(layout).peek(name) }
  expect read_word(edit block, 0x20) == :value(0x77f1)
}
