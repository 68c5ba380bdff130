# fieldplan

Turns named field changes into safe word writes, for control blocks where reading or writing a neighboring field has consequences. You describe the block and say what to change. The package plans the reads and writes, or refuses before it touches anything.

Add it with `stet add DIR drives/fieldplan`, where DIR is this folder.

```stet
import drives/fieldplan { Bus, Driver, Field, Layout, Word }
import drives/fieldplan/simulator { Block }

fn main() {
  layout = Layout([
    Word {
      address: 0x10,
      width: 8,
      fields: [
        Field { name: "mode", kind: :setting, at: 0, width: 2 },
        Field { name: "reverse", kind: :setting, at: 2 },
        Field { name: "fault", kind: :clear_on_one, at: 3 },
      ],
      must_be_zero: 0x70,
      must_be_one: 0x80,
    },
  ])

  var driver = Driver(layout), block = Block(layout)
  block.poke("fault", 1)

  plan = driver.plan([:set("mode", 2)])
  with Bus = edit block { _ = driver.run(plan) }
  for event in block.take_events() { Console.print("{event}") }
}
```

The mode changes, and the fault stays raised:

    read 0x10 -> 0x88
    write 0x10 <- 0x82
    mode changed from 0 to 2

[demo/main.stet](demo/main.stet) is a longer tour. Build it with `stet build demo/main.stet -o tmp/demo`, and run `tmp/demo`.

## Layouts
A word has 1 to 64 bits. Each is in exactly one field, or in one of the reserved masks `must_be_zero`, `must_be_one` and `must_keep` (written back as found). A word may have a `reset` value.

| Kind of field | Changes that it takes | When a neighbor is written, it gets |
|-|-|-|
| `:setting` | `:set(name, value)`, `:get(name)` | its value, remembered or read |
| `:write_only`, which can't be read back | `:set` | its remembered value |
| `:live`, a setting that the block changes too | `:set`, `:get` | nothing safe, so set it in the same write |
| `:status` | `:get` | zeros, which it ignores |
| `:clear_on_read` | `:get`, `:clear(name)`. Both clear it | zeros, which it ignores |
| `:clear_on_one` | `:get`, `:clear`, `:clear_bits(name, bits)` | zeros |
| `:clear_on_zero` | the same | ones |
| `:trigger` | `:fire(name)`, `:fire_with(name, code)` | zeros |

## The driver
| Call | What it does |
|-|-|
| `plan(changes)` | Returns a plan, whose `steps()` you can print, or fails with a `Refusal` that names the field in the way. |
| `run(plan)` | Runs it, and returns a value for each `:get`. You can keep a plan and run it again. It uses the neighbors' latest values, and is refused if it needs one that's been forgotten, and that it doesn't read or set first. |
| `apply(changes)` | Does both. |
| `group_by_word(changes)` | Reorders changes for a shorter plan, if their order doesn't matter. |
| `assume_reset()`, `assume(name, value)` | Tell it what the block holds. It starts out knowing nothing. |
| `remembered(name)`, `forget()` | Show and drop what it remembers. |

Changes happen in the order listed. Those next to each other in one word share a read and a write, and take effect together. A word is only read for a `:get`, to clear a flag, or for a neighbor that isn't remembered, and only if all its clear-on-read flags are named there. So if `[:set("fan", 3)]` is refused because of `overheated`, ask for `[:get("overheated"), :set("fan", 3)]`.

For real hardware, provide the `Bus` port in [fieldplan.stet](fieldplan.stet), as [bench/main.stet](bench/main.stet) does. If it fails, the run stops with `Interrupted`, which says how far it got and has the values already read. The simulator's `fail_after` lets you try that.

**The driver has to be the block's only writer.** If anything else changes a setting, including a reset that you trigger, call `forget()` or `assume_reset()` before the next change.

Apart from the bus's own time, planning and running three changes took about 150 ns, and running a saved plan of them 25 ns.

## What's proved, and what isn't
Proved, for every layout that's accepted:
- A change is only turned into bits of its own field.
- Given its neighbors' true values, each write in a plan sets, clears and fires just the bits that it was planned to, whatever flags are raised meanwhile, and writes reserved bits as demanded ([proved.stet](proved.stet)).
- Each read in a plan clears only flags that it was planned to fetch.
- Given what's known of a word, the planner's rule reads it only if it must, and refuses exactly when neither reading it nor leaving it unread would be safe.
- A refused `run` or `apply` has made no read or write.

Checked on every write: each neighbor that it carries is remembered.

Only tested: finding a named field's bits, gathering changes into shared accesses, tracking what a plan's earlier steps reveal, sending a plan's steps to the bus, and keeping the memory true through resets and bus failures. Random sessions on random layouts compare all of those with a plain planner and an ideal block. The simulator is only tested too, and nothing has been run on real hardware.
