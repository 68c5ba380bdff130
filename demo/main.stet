// Changes an industrial drive's settings, first carelessly and then by plans, on a simulated block.

import fieldplan { Bus, Change, Driver, Field, Layout, Word }
import fieldplan/simulator { Block }

fn drive_layout() -> Layout {
  Layout([
    Word {
      address: 0x10,
      width: 16,
      fields: [
        Field { name: "mode", kind: :setting, at: 0, width: 2 },
        Field { name: "reverse", kind: :setting, at: 2 },
        Field { name: "overcurrent", kind: :clear_on_one, at: 3 },
      ],
      must_keep: 0x00f0,
      must_be_zero: 0x7f00,
      must_be_one: 0x8000,
    },
    Word {
      address: 0x12,
      width: 16,
      fields: [
        Field { name: "fan", kind: :setting, at: 0, width: 8 },
        Field { name: "derating", kind: :setting, at: 8, width: 7 },
        Field { name: "overheated", kind: :clear_on_read, at: 15 },
      ],
    },
    Word {
      address: 0x14,
      width: 16,
      fields: [
        Field { name: "speed", kind: :write_only, at: 0, width: 12 },
        Field { name: "ramp", kind: :write_only, at: 12, width: 3 },
        Field { name: "start", kind: :trigger, at: 15 },
      ],
    },
  ])
}

fn print_events(edit block: Block) {
  for event in block.take_events() {
    label = if event is :read(_, _) | :wrote(_, _) { "bus" } else { "effect" }
    Console.print("  {label.pad_end(8)}{event}")
  }
}

fn set_mode_carelessly(edit block: Block) {
  Console.print("Set the mode carelessly, by reading the word and writing it back")
  with Bus = edit block {
    :value(word) = Bus.read(0x10, 16) else panic("the simulated bus doesn't fail")
    _ = Bus.write(0x10, 16, (word & ~0b11) | 1)
  }

  print_events(edit block)
}

fn show(title: Str, edit driver: Driver, edit block: Block, changes: [Change]) {
  Console.print("\n{title}")
  plan = driver.plan(changes) catch refusal {
    Console.print("  refused {refusal}")
    return
  }

  for step in plan.steps() { Console.print("  plan    {step}") }
  values = with Bus = edit block { driver.run(plan) }
  print_events(edit block)
  if not values.is_empty() { Console.print("  values  {values}") }
}

fn main() {
  layout = drive_layout()
  var block = Block(layout), driver = Driver(layout)
  block.poke("overcurrent", 1)
  set_mode_carelessly(edit block)

  block.poke("overcurrent", 1)
  block.poke("overheated", 1)
  block.poke("derating", 20)
  requests: List<(Str, List<Change>)> = [
    ("Set the mode by a plan, with the fault raised again", [:set("mode", 2)]),
    ("Clear that fault on purpose", [:clear("overcurrent")]),
    ("Set the fan", [:set("fan", 200)]),
    ("Collect the flag, and then set the fan", [:get("overheated"), :set("fan", 200)]),
    ("Set the speed", [:set("speed", 1500)]),
    ("Set the speed and the ramp together", [:set("speed", 1500), :set("ramp", 3)]),
    ("Start the drive", [:fire("start")]),
  ]

  for (title, changes) in requests { show(title, edit driver, edit block, changes) }
}
