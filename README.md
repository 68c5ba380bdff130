# fieldplan

fieldplan is a Stet package for changing one field of a hardware control block without disturbing the others.

A control block, such as an industrial drive's, packs several fields into each word, and the bus only reads and writes whole words. So changing a field means writing its **neighbors** too, which are the other fields in its word. The obvious way is to read the word, change it and write it back, but that can erase a fault or fire a trigger.

With this package, you describe the block and say which fields to change. It works out reads and writes that leave the neighbors alone. If there's no safe way, it refuses before it touches the block.

## Install it
Run this in your project, where DIR is this folder:

```sh
stet add DIR drives/fieldplan
```

Then put the line `may use tasks`, indented, below the new entry in your package.stet. The package only uses that to ask whether your deadline has passed or your work has been canceled.

## Make a change
This program changes `mode` on a simulated block in which a fault has been raised. Save it as src/main.stet, and run it with `stet run src/main.stet`.

```stet
import drives/fieldplan { Bus, Driver, Field, Layout, Word }
import drives/fieldplan/simulator { Block }

fn main() {
  layout = Layout([
    Word {
      address: 0x10,
      width: 8,
      fields: [
        Field { name: "mode", kind: :setting, at: 0, width: 2 },
        Field { name: "reverse", kind: :setting, at: 2 },
        Field { name: "fault", kind: :clear_on_one, at: 3 },
      ],
      must_be_zero: 0x70,
      must_be_one: 0x80,
    },
  ])

  var driver = Driver(layout), block = Block(layout)
  block.poke("fault", 1)

  plan = driver.plan([:set("mode", 2)])
  with Bus = edit block { _ = driver.run(plan) }
  for event in block.take_events() { Console.print("{event}") }
}
```

The mode changes, and the fault stays raised:

    read 0x10 -> 0x88
    write 0x10 <- 0x82
    mode changed from 0 to 2

The example has the four things that every program uses:
- A **layout** describes the block's words and fields, as its data sheet gives them.
- A **driver** turns a **request**, which is a list of changes, into a plan. It **remembers** the settings that it has read or written, so that it can write them back as neighbors without another read.
- A **plan** is a list of **steps**, each of which is a read, a write, a pause or a wait. This one has a read and a write.
- The **`Bus`** carries each read or write, which is called an **access**. Here the simulator's `Block` provides it. For real hardware, you [provide your own](#connect-real-hardware).

[demo/main.stet](demo/main.stet) is a longer tour. Build it with `stet build demo/main.stet -o tmp/demo`, and run `tmp/demo`.

## Describe your block
A word has 1 to 64 bits. Each bit has to be in exactly one field, or in one of the reserved masks `must_be_zero`, `must_be_one` and `must_keep`. A field's kind says how it behaves.

| Kind of field | Changes that it takes | When a neighbor is written, it gets |
|-|-|-|
| `:setting` | `:set(name, value)`, `:get(name)` | its value, remembered or read |
| `:write_only`, which can't be read back | `:set` | its remembered value |
| `:live`, a setting that the block changes too | `:set`, `:get` | nothing safe, so set it in the same write |
| `:status` | `:get` | zeros, which it ignores |
| `:clear_on_read` | `:get`, `:clear(name)`. Both clear it | zeros, which it ignores |
| `:clear_on_one` | `:get`, `:clear`, `:clear_bits(name, bits)` | zeros |
| `:clear_on_zero` | the same | ones |
| `:trigger` | `:fire(name)`, `:fire_with(name, code)` | zeros |

- **Getting a live field and setting it back can undo a trip that came in between.** If `run` reads as 1 and the drive then trips, `[:set("run", 1), :set("dir", 1)]` starts it again. So give a live field the value that you mean it to have.
- **Declare a queue's output `:clear_on_read`.** If it's declared `:status`, a read that's [retried](#retries) can skip an item.
- `must_keep` is for bits such as a factory trim, which are written back as they were read. They're remembered until a reset, or until the driver forgets. The simulator's `poke_kept` gives a unit its own.
- A word may have a `reset` value. After a reset, the driver trusts it for the word's fields in place of a read, though never for its `must_keep` bits. So leave it out if any of the word's settings differ between units.
- On a bus that addresses bytes, see that no two words overlap, since only equal addresses are refused.

## Use the driver
| Call | What it does |
|-|-|
| `plan(changes)` | It returns a plan, whose `steps()` you can print, or fails with a `Refusal` that names the field in the way. |
| `run(plan)` | It runs the plan, and returns a value for each `:get` and `:wait`. |
| `apply(changes)` | It plans the changes and runs them. |
| `group_by_word(changes)` | It reorders changes for a shorter plan, if the order between words doesn't matter. None moves across a trigger, a `:then`, a pause or a wait. **Values come back in the order of the grouped list.** |
| `assume_reset()`, `assume(name, value)` | They tell the driver what the block holds. It starts out knowing nothing. |
| `remembered(name)`, `forget()` | They show and drop what it remembers. |
| `set_retries(count)` | It lets the driver try a failed access again, [where that's safe](#retries). |

**The driver has to be the block's only writer.** If anything else changes a setting, call `forget()` or `assume_reset()` before the next change. That includes a reset that the driver didn't fire through a [marked trigger](#resets).

Changes happen in the order listed. Those next to each other in one word share a read and then a write, and take effect together. A new access begins in these places, so a trigger acts on the changes listed before it, and never on those after:
- where a field is named again
- where a read follows a write
- where anything but another trigger follows a trigger
- where anything at all follows a reset, or a [`:then`, a `:pause` or a `:wait`](#sequences)

A word is only read for a `:get` or a `:wait`, to clear a flag, or for a neighbor that isn't remembered. The read would clear all of the word's clear-on-read flags, so it's only made if you name them all there. If `[:set("fan", 3)]` is refused because of `overheated`, ask for `[:get("overheated"), :set("fan", 3)]`.

You can save a plan and run it again, and it then uses the neighbors' latest values. Its steps never change, so it's refused if it needs a neighbor that has been forgotten, and that it doesn't read or set first.

Apart from the bus's own time, planning and running three changes took about 115 ns, and running a saved plan of them took 40 ns. A reset also takes up to about 15 ns for each word of the layout.

## Connect real hardware
Provide the `Bus` port in [fieldplan.stet](fieldplan.stet), as [bench/main.stet](bench/main.stet) does for plain memory. Yours has to let the time pass in `pause`.

Have it answer `:failed` when the block doesn't reply in time, since `:canceled` and `:timed_out` are never retried. **A write that you answer as failed mustn't land later, or it can undo later writes.** It has to reach the block whole before the next access, or never.

## When a run is interrupted
If an access doesn't get through, the run fails with `Interrupted`, which says how many steps were done and has the values already read. It counts the plan's `steps()`, so use `plan` and `run` if you'll need to know which changes were made. The simulator's `fail_after` lets you try that.

Nothing is undone. A write that failed may still have reached the block, so the driver forgets the fields that it was setting. It keeps their neighbors, unless that write would have reset the block.

**After any failed write, a stop can be refused,** because a field in its word may have been forgotten. So an emergency stop should always set its word's write-only and live fields with it. Write `[:set("rpm", 0), :fire("halt")]`, and not just `[:fire("halt")]`.

If your deadline has passed, or the work has been canceled, before a write's first attempt, that write isn't made and the run is interrupted. Nothing is forgotten on its account, so a cleanup can still rely on those fields. A write that your `Bus` was given and didn't complete counts as failed, whatever it answered.

## Sequences
A data sheet's procedure can be one request, which is refused whole, before any access or pause, or not at all. Three more changes control its timing.

| Change | What it does |
|-|-|
| `:then` | It keeps changes apart, so nothing before it shares an access with anything after it. It makes no step. |
| `:pause(microseconds)` | It does the same, and asks the `Bus` to let that time pass. A pause of zero is just a `:then`. |
| `:wait(name, value, tries, pause)` | It's a `:get` that repeats until the field has the value, with `pause` microseconds between tries. A value that doesn't fit is refused, and so are zero tries. |

```stet
import drives/fieldplan { Bus, Driver, Field, Layout, Word }
import drives/fieldplan/simulator { Block }

fn main() {
  restart = Field { name: "restart", kind: :trigger, at: 7, resets: true }
  ready = Field { name: "ready", kind: :status, at: 0 }
  fan = Field { name: "fan", kind: :setting, at: 1, width: 7 }
  layout = Layout([
    Word { address: 0x10, width: 8, fields: [restart], must_be_zero: 0x7f },
    Word { address: 0x12, width: 8, fields: [ready, fan] },
  ])

  var driver = Driver(layout), block = Block(layout)
  block.poke_before_read("ready", 1, nth: 2)

  // Look for `ready` up to 5 times, 100 microseconds apart.
  plan = driver.plan([:fire("restart"), :wait("ready", 1, 5, 100), :set("fan", 3)])
  with Bus = edit block { _ = driver.run(plan) }
  for event in block.take_events() { Console.print("{event}") }
}
```

The fan isn't set until the block is ready:

    write 0x10 <- 0x80
    restart fired (code 1)
    the block was reset
    read 0x12 -> 0x00
    pause 100 us
    read 0x12 -> 0x01
    write 0x12 <- 0x06
    fan changed from 0 to 3

- A pause and a wait are each one step. A saved plan starts each wait afresh.
- A wait shares all its reads with the gets and clears just before it, so name its word's clear-on-read flags there: `[:get("alarms"), :wait("busy", 0, 9, 100)]`.
- For the wait and those gets, a clear-on-read field's value is every bit that any of the reads has shown. Any other field's is the last read's. **Collecting bits suits flags, and not a counter that clears when read:** counts of 1 and then 1 come back as 1, and not 2.
- A block that isn't ready may read back anything, so the driver learns only from the read that matches. Wait for a value that such a block can't show by accident. Only a wait that [confirms a reset](#resets) passes over a read of all ones.
- If the tries run out, the run fails with `GaveUp`. That names the field, and has the steps done and the values so far, including those of this wait and its gets. `Interrupted` has those values too, if any of the wait's reads succeeded.
- When a wait gives up, nothing is undone. Nothing is forgotten either, unless the wait was to confirm a reset.
- The simulator shows a pause as an event, and doesn't sleep. Its `poke_before_read` gives a field a value just before the nth read of its word from now, counting from 1. Several can be pending, and they survive a reset.

## Resets
Mark a trigger that resets the block with `resets: true`, as `restart` is marked above. Any of its codes resets, and no other kind of field can be marked.

- Once it has fired, and any wait that confirms it has matched, the driver remembers just what `assume_reset()` gives. The changes listed after it are planned from that. If one of them would lack a neighbor, the whole request is refused before any access. So is a saved plan, on every run.
- The trigger may share a write with the changes just before it, but with none after it.
- If the bus fails on that write, the block may or may not have been reset, so the driver forgets everything.
- The simulator shows a `:reset` event, and every field is then as in a new block. Its `must_keep` bits survive.

**The driver gives a reset no time unless you ask.** If your block needs some, list a `:pause` or a `:wait` just after the trigger.

A wait **confirms** a reset if its reads are the next accesses after it in the same request. Thens and pauses may lie between, and so may the gets and clears that share its reads. The driver only believes such a reset once the wait has matched. It believes any other reset at once.
- If the run gives up or is interrupted after the reset, and before that wait has matched, the driver forgets everything. A stop in your cleanup then has to [set its word's write-only fields](#when-a-run-is-interrupted) too.
- In that wait, a read with every bit of the word set never matches, since a block that's starting may read so. Otherwise it's like any read that doesn't match. Its clear-on-read flags are collected and handed back, **so those flags may be false,** and a wait for one of them can match on them at a later read.
- **A word that really is all ones when it's ready needs its wait in a request of its own.** That wait confirms nothing, so call `forget()` if it fails.

## Retries
If your link drops an access now and then, give the driver some retries. It starts with none.

```stet
import drives/fieldplan { Bus, Driver, Field, Layout, Word }
import drives/fieldplan/simulator { Block }

fn main() {
  gain = Field { name: "gain", kind: :setting, at: 0, width: 8 }
  layout = Layout([Word { address: 0x18, width: 8, fields: [gain] }])

  var driver = Driver(layout), block = Block(layout)
  driver.set_retries(2)
  block.fail_after(0, :request_lost, times: 2)

  with Bus = edit block { _ = driver.apply([:set("gain", 5)]) }
  for event in block.take_events() { Console.print("{event}") }
}
```

The third attempt gets through:

    bus failed at 0x18
    bus failed at 0x18
    write 0x18 <- 0x05
    gain changed from 0 to 5

Each read or write that fails is tried again, up to that many more times. That's at once, except that a wait makes its pause between any two of its attempts. A retry isn't a step, and a saved plan uses the number that the driver has when it's run. Forgetting and resets leave the number alone.

**Some accesses are never retried,** and interrupt the run at their first failure. One that failed may have reached the block, and the driver can't tell.

| The access | What a second could do |
|-|-|
| A write that fires a trigger, including a reset | Fire it twice |
| A write that clears a flag | Erase one that was raised after the first |
| A write that sets a `:live` field | Undo the block's own change, such as a trip |
| A read of a word that has a `:clear_on_read` field | Report no flag, because the first had cleared it |

- Other writes to a word with triggers or flags are retried. To let a setting be retried apart from a trigger or a clear in its word, put a `:then` between them.
- **Each attempt uses up one of a wait's tries,** so give it a few to spare. If the last try fails, the run is interrupted.
- **With retries, a queue's output that's declared `:status` can skip an item,** since a read whose reply was lost has already taken one. Declare it `:clear_on_read`.
- **A retry could send a value twice** to a queue's input or an unlock key that's declared a setting or a write-only field.
- An access that was canceled isn't retried. Nor is one that ends with `:timed_out`, since that's how Stet reports both a deadline and a `:canceled` that [your `Bus`](#connect-real-hardware) answers on its own.

## What's proved, and what's only tested
Stet's prover has checked that the rules below hold for every layout that's accepted, and for every request. The proofs rest on some assumptions about your block, which follow them. **Nothing has been run on real hardware.**

### Proved
The block gets what you asked for, and nothing else ([proofs/write_laws.stet](proofs/write_laws.stet)).
- A write sets, clears and fires only what you asked, whatever flags are raised meanwhile. Its reserved bits are as you declared.
- Its neighbors and `must_keep` bits get what the block holds at the time, so never a value from before a reset.
- A read clears only flags that you named.

A plan follows your layout and your request ([proofs/layout.stet](proofs/layout.stet), [proofs/plan.stet](proofs/plan.stet)).
- It uses just the bits that you declared for each field, each reset trigger and each reserved mask.
- It makes each change once and in order, though some may share an access. Each pause and wait has the numbers that you gave.
- Changes never share an access across a reset, a `:then`, a pause or a wait. Only another trigger can follow a trigger in one write.

A run follows its plan ([proofs/promise.stet](proofs/promise.stet)).
- It makes the plan's steps in order, with the right addresses and widths, and makes no others.
- It ends at the first step that fails or gives up. Otherwise it only ends early when its check for a deadline or a cancel says to.
- Each value comes from its own step's reads. `Interrupted` and `GaveUp` have the right count and values.

A refusal is harmless, and has a reason ([fieldplan.stet](fieldplan.stet), [plan.stet](plan.stet)).
- A refused run has made no access or pause, and has forgotten nothing. An accepted one never turns out to lack a neighbor.
- A request is only refused if a change is invalid, or if changes that the planner put together would be unsafe with or without a read. An invalid change has an unknown field, the wrong kind, a bad value or no tries.
- A saved plan is refused if it lacks a neighbor, and otherwise only if it was made for another layout.

Waits and retries keep to their limits ([reading.stet](reading.stet), [writing.stet](writing.stet)).
- A wait is only done once its reads have shown its value. A read of all ones never confirms a reset.
- A wait never reads after a match, or more often than its tries. It only gives up when it has used them all, and failed attempts count.
- It pauses once between any two attempts, unless its pause is zero, and never after its last try.
- However the run ends, a wait and its gets return every clear-on-read bit that its successful reads showed in their fields.
- An access that fails is tried again unchanged, as often as you allowed and no more, apart from the exceptions under [Retries](#retries). Only `set_retries` changes the number.
- If a retried write lands twice, the second changes nothing and fires nothing, whatever flags were raised in between.

What the driver remembers stays true ([proofs/block.stet](proofs/block.stet), [proofs/confirming.stet](proofs/confirming.stet)).
- That holds through resets, waits that give up and bus failures, whether or not a failed write landed.
- Everything is forgotten if a reset's write fails, or if the run ends after a reset and before the wait that confirms it has matched.
- `must_keep` bits are only learned by reading them.
- `assume` and `assume_reset` keep the memory true if you're right. `assume` takes any value that fits a setting or a write-only field, and forgets no other.

### Assumed
If one of these is false, a run can overwrite a neighbor or remember a wrong value, and still succeed.
- What was remembered was true when the run began.
- Each field behaves as its kind says. So writing a setting or a write-only field does nothing but store the value.
- Settings, write-only fields and `must_keep` bits change only by the driver's writes to their own word, or by a marked trigger. An unmarked trigger leaves them alone.
- A marked trigger gives the fields their `reset` values before the next access. If that's a wait, it has until the read that matches, and needn't at all if none does.
- Settings and `must_keep` bits read back as they were left. A wait's reads that don't match may show anything there, but **the read that matches is believed,** and so are the clear-on-read bits in all of them.
- A write that your `Bus` answers with `:done` has reached the block unchanged. One that fails lands whole, before the next access, or never.

### Not covered
- A read that fails may have cleared flags, and those are lost.
- It's up to your `Bus` that a pause really takes its time.
- The proofs about `run` are for a plan that was made for the driver's layout. It tells layouts apart by a hash, and is proved to refuse a plan with another hash.
- The proofs don't rule out a panic.

### Only tested
- A valid layout is accepted, and different layouts get different hashes.
- A refusal names the right field, and odd layouts and changes cause no panic.
- Sharing accesses another way wouldn't have shortened a plan, or saved a request from refusal. Both are tried on random layouts with some fields remembered. The second is also tried on every word of three one-bit fields, with every request of four changes that has no `:then`, pause or wait.
- `steps()` shows what's sent, and `group_by_word` keeps what it promises.
- A failed write forgets no more than it was setting, unless it was a reset. A wait that doesn't confirm a reset forgets nothing.
- A run notices a deadline or a cancel, makes no write after it, and forgets nothing for that write. Random runs meet a deadline at any call of the bus.
- A run that succeeds after retries has the same values, memory and effects as one with no failure. Random runs on a lossy bus are compared with a twin that has no failures.
- The simulator behaves as the layout says. Random sessions compare it and the driver with a plain planner and an ideal block, through resets, pauses, waits, saved plans and bus failures. Their units' `must_keep` bits differ from the `reset` values.

## Work on the package
Run `stet prove --thorough` and then `stet test --thorough --scripts`, which also runs this page's three examples. [NOTES.md](NOTES.md) has the rules that a change has to keep.

| Where | What's there |
|-|-|
| fieldplan.stet, simulator.stet | These have the calls that a user makes. |
| plan.stet | It turns a request into a plan, and begins by explaining visits, exchanges, stages and steps. |
| running.stet | It carries a plan out, with reading.stet, writing.stet and resetting.stet. |
| proofs/ | It has the definitions that the claims use, and the lemmas, in a file for each subject. |
| tests/ | Each file is named for its subject. Those that end in `_random` use generated layouts and requests, and tests/support/ has the helpers and the slow model. |
