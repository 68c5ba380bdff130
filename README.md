# fieldplan

Turns named field changes into safe word writes, for control blocks where reading or writing a neighboring field has consequences. You describe the block and say what to change. The package plans the reads and writes, or refuses before it touches anything.

Add it with `stet add DIR drives/fieldplan`, where DIR is this folder. Then put `may use tasks` below its entry in your package.stet. It only uses that to ask whether your deadline has passed or your work has been canceled.

```stet
import drives/fieldplan { Bus, Driver, Field, Layout, Word }
import drives/fieldplan/simulator { Block }

fn main() {
  layout = Layout([
    Word {
      address: 0x10,
      width: 8,
      fields: [
        Field { name: "mode", kind: :setting, at: 0, width: 2 },
        Field { name: "reverse", kind: :setting, at: 2 },
        Field { name: "fault", kind: :clear_on_one, at: 3 },
      ],
      must_be_zero: 0x70,
      must_be_one: 0x80,
    },
  ])

  var driver = Driver(layout), block = Block(layout)
  block.poke("fault", 1)

  plan = driver.plan([:set("mode", 2)])
  with Bus = edit block { _ = driver.run(plan) }
  for event in block.take_events() { Console.print("{event}") }
}
```

The mode changes, and the fault stays raised:

    read 0x10 -> 0x88
    write 0x10 <- 0x82
    mode changed from 0 to 2

[demo/main.stet](demo/main.stet) is a longer tour. Build it with `stet build demo/main.stet -o tmp/demo`, and run `tmp/demo`.

## Layouts
A word has 1 to 64 bits. Each is in exactly one field, or in one of the reserved masks `must_be_zero`, `must_be_one` and `must_keep`. The last is for bits such as a factory trim, which are written back as they were read. They're remembered until a reset or until the driver forgets, and the simulator's `poke_kept` gives a unit its own. A word may have a `reset` value, which is trusted for its fields in place of a read, and never for its `must_keep` bits. So leave it out if any of the word's settings differ between units. On a bus that addresses bytes, see that no two words overlap, since only equal addresses are refused.

| Kind of field | Changes that it takes | When a neighbor is written, it gets |
|-|-|-|
| `:setting` | `:set(name, value)`, `:get(name)` | its value, remembered or read |
| `:write_only`, which can't be read back | `:set` | its remembered value |
| `:live`, a setting that the block changes too | `:set`, `:get` | nothing safe, so set it in the same write |
| `:status` | `:get` | zeros, which it ignores |
| `:clear_on_read` | `:get`, `:clear(name)`. Both clear it | zeros, which it ignores |
| `:clear_on_one` | `:get`, `:clear`, `:clear_bits(name, bits)` | zeros |
| `:clear_on_zero` | the same | ones |
| `:trigger` | `:fire(name)`, `:fire_with(name, code)` | zeros |

## The driver
| Call | What it does |
|-|-|
| `plan(changes)` | Returns a plan, whose `steps()` you can print, or fails with a `Refusal` that names the field in the way. |
| `run(plan)` | Runs it, and returns a value for each `:get` and `:wait`. You can keep a plan and run it again. It uses the neighbors' latest values, and is refused if it needs one that's been forgotten, and that it doesn't read or set first. |
| `apply(changes)` | Does both. |
| `group_by_word(changes)` | Reorders changes for a shorter plan, if the order between words doesn't matter. None moves across a trigger, a `:then`, a pause or a wait. **Values come back in the order of the grouped list.** |
| `assume_reset()`, `assume(name, value)` | Tell it what the block holds. It starts out knowing nothing. |
| `remembered(name)`, `forget()` | Show and drop what it remembers. |
| `set_retries(count)` | Lets it try a failed access again, [where that's safe](#retries). |

Changes happen in the order listed. Those next to each other in one word share a read and then a write, and take effect together. A new access begins where a field is named again, where a read follows a write, where anything but another trigger follows a trigger, or where anything at all follows a reset, a `:then`, a `:pause` or a `:wait`. So a trigger acts on the changes listed before it, and never on those after.

A word is only read for a `:get` or a `:wait`, to clear a flag, or for a neighbor that isn't remembered, and only if all its clear-on-read flags are named there. So if `[:set("fan", 3)]` is refused because of `overheated`, ask for `[:get("overheated"), :set("fan", 3)]`.

For real hardware, provide the `Bus` port in [fieldplan.stet](fieldplan.stet), as [bench/main.stet](bench/main.stet) does for plain memory. Yours has to let the time pass in `pause`. If an access doesn't get through, the run stops with `Interrupted`, which says how far it got and has the values already read. It counts the plan's `steps()`, so use `plan` and `run` if you'll need to know which changes were made. The simulator's `fail_after` lets you try that.

If your deadline has passed, or the work has been canceled, before a write's first attempt, that write isn't made and the run is interrupted. Nothing is forgotten on its account, so a cleanup can still rely on those fields. A write that your `Bus` was given and didn't complete counts as failed, whatever it answered.

**The driver has to be the block's only writer.** If anything else changes a setting, including a reset that the driver didn't fire through a marked trigger, call `forget()` or `assume_reset()` before the next change.

Apart from the bus's own time, planning and running three changes took about 115 ns, and running a saved plan of them 40 ns. A reset also takes up to about 15 ns for each word of the layout.

## Resets
Mark a trigger that resets the block, as in `Field { name: "restart", kind: :trigger, at: 7, resets: true }`. Any of its codes resets, and no other kind of field can be marked.

- Once it has fired, and any wait that confirms it has matched, the driver remembers just what `assume_reset()` gives. The changes listed after it are planned from that, and if one would lack a neighbor, the whole request is refused before any access. So is a saved plan, on every run.
- It may share a write with the changes just before it, but with none after it.
- If the bus fails on that write, the block may or may not have been reset, so the driver forgets everything.
- The simulator shows a `:reset` event, and every field is then as in a new block. Its `must_keep` bits survive.

**The driver gives a reset no time unless you ask.** If your block needs some, list a `:pause` or a `:wait` just after the trigger.

A wait **confirms** a reset if its reads are the next accesses after it in the same request. Thens and pauses may lie between, and so may the gets and clears that share its reads.
- If the run gives up or is interrupted after the reset, and before that wait has matched, the driver forgets everything. A stop in your cleanup then has to set its word's write-only fields too, as in `[:set("rpm", 0), :fire("halt")]`. A reset that no wait confirms is believed at once.
- In that wait, a read with every bit of the word set never matches, since a block that's starting may read so. Otherwise it's like any read that doesn't match. Its clear-on-read flags are collected and handed back, **so those flags may be false,** and a wait for one of them can match on them at a later read.
- **A word that really is all ones when it's ready needs its wait in a request of its own.** That wait confirms nothing, so call `forget()` if it fails.

## Sequences
A data sheet's procedure can be one request, which is refused whole, before any access or pause, or not at all.

```stet
import drives/fieldplan { Bus, Driver, Field, Layout, Word }
import drives/fieldplan/simulator { Block }

fn main() {
  restart = Field { name: "restart", kind: :trigger, at: 7, resets: true }
  ready = Field { name: "ready", kind: :status, at: 0 }
  fan = Field { name: "fan", kind: :setting, at: 1, width: 7 }
  layout = Layout([
    Word { address: 0x10, width: 8, fields: [restart], must_be_zero: 0x7f },
    Word { address: 0x12, width: 8, fields: [ready, fan] },
  ])

  var driver = Driver(layout), block = Block(layout)
  block.poke_before_read("ready", 1, nth: 2)

  // Look for `ready` up to 5 times, 100 microseconds apart.
  plan = driver.plan([:fire("restart"), :wait("ready", 1, 5, 100), :set("fan", 3)])
  with Bus = edit block { _ = driver.run(plan) }
  for event in block.take_events() { Console.print("{event}") }
}
```

The fan isn't set until the block is ready:

    write 0x10 <- 0x80
    restart fired (code 1)
    the block was reset
    read 0x12 -> 0x00
    pause 100 us
    read 0x12 -> 0x01
    write 0x12 <- 0x06
    fan changed from 0 to 3

| Change | What it does |
|-|-|
| `:then` | Keeps changes apart: nothing before it shares an access with anything after it. It makes no step. |
| `:pause(microseconds)` | Does the same, and asks the `Bus` to let that time pass. A pause of zero is just a `:then`. |
| `:wait(name, value, tries, pause)` | A `:get` that repeats until the field has the value, with `pause` microseconds between tries. A value that doesn't fit is refused, and so are zero tries. |

- A pause and a wait are each one step. A saved plan starts each wait afresh, and `group_by_word` moves no change across any of the three.
- A wait shares all its reads with the gets and clears just before it, so name its word's clear-on-read flags there: `[:get("alarms"), :wait("busy", 0, 9, 100)]`.
- For the wait and those gets, a clear-on-read field's value is every bit that any of the reads has shown. Any other field's is the last read's. **Collecting bits suits flags, and not a counter that clears when read:** counts of 1 and then 1 come back as 1, and not 2.
- A block that isn't ready may read back anything, so the driver learns only from the read that matches. Wait for a value that such a block can't show by accident. Only a wait that confirms a reset passes over a read of all ones.
- If the tries run out, the run stops with `GaveUp`, which names the field, and has the steps done and the values so far, including those of this wait and its gets. Nothing is undone, and nothing is forgotten unless the wait was to [confirm a reset](#resets). `Interrupted` has those values too, if any of the wait's reads succeeded.
- The simulator shows a pause as an event, and doesn't sleep. Its `poke_before_read` gives a field a value just before the nth read of its word from now, counting from 1. Several can be pending, and they survive a reset.

## Retries
If your link drops an access now and then, give the driver some retries. It starts with none.

```stet
import drives/fieldplan { Bus, Driver, Field, Layout, Word }
import drives/fieldplan/simulator { Block }

fn main() {
  gain = Field { name: "gain", kind: :setting, at: 0, width: 8 }
  layout = Layout([Word { address: 0x18, width: 8, fields: [gain] }])

  var driver = Driver(layout), block = Block(layout)
  driver.set_retries(2)
  block.fail_after(0, :request_lost, times: 2)

  with Bus = edit block { _ = driver.apply([:set("gain", 5)]) }
  for event in block.take_events() { Console.print("{event}") }
}
```

The third attempt gets through:

    bus failed at 0x18
    bus failed at 0x18
    write 0x18 <- 0x05
    gain changed from 0 to 5

Each read or write that fails is tried again, up to that many more times. That's at once, except that a wait makes its pause between any two of its attempts. A retry isn't a step, and a saved plan uses the number that the driver has when it's run. Forgetting and resets leave the number alone.

**Some accesses are never retried,** and interrupt the run at their first failure. One that failed may have reached the block, and the driver can't tell.

| The access | What a second could do |
|-|-|
| A write that fires a trigger, including a reset | Fire it twice |
| A write that clears a flag | Erase one that was raised after the first |
| A write that sets a `:live` field | Undo the block's own change, such as a trip |
| A read of a word that has a `:clear_on_read` field | Report no flag, because the first had cleared it |

- Other writes to a word with triggers or flags are retried. To let a setting be retried apart from a trigger or a clear in its word, put a `:then` between them.
- **Each attempt uses up one of a wait's tries,** so give it a few to spare. If the last try fails, the run is interrupted.
- An access that was canceled isn't retried. Nor is one that ends with `:timed_out`, since Stet reports a deadline that way, and a `:canceled` that your `Bus` answers on its own. So have it answer `:failed` when the block doesn't reply in time.

## What's proved, and what isn't
Proved, for every layout that's accepted, and within the limits below:
- **The layout.** The planner uses just the bits that you declared, for each field, each kind of field, the triggers that reset and each kind of reserved bit ([proofs/layout.stet](proofs/layout.stet)).
- **The plan** makes each change once, and does nothing to a field that wasn't named. Changes keep their order, though some may share an access. Only another trigger can follow a trigger in one write, and nothing can follow a reset. Nothing after a `:then`, a pause or a wait shares an access with anything before it. Each pause and wait has the numbers that you gave ([proofs/plan.stet](proofs/plan.stet), [proofs/effects.stet](proofs/effects.stet)).
- **The bus.** `run` and `apply` make the plan's steps and no others, in order, with each word's address and width. They stop at the first step that doesn't get through or gives up. They otherwise stop only when their check for a deadline or a cancel says to, and that check is only tested. Each value returned comes from its own step's reads, and `Interrupted` and `GaveUp` have the right count and values ([proofs/promise.stet](proofs/promise.stet)).
- **Each word written** sets, clears and fires what was asked, and nothing else, whatever flags are raised meanwhile. Its reserved bits are as declared. Its neighbors and `must_keep` bits get what the block holds at the time, so never a value from before a reset ([proofs/write_laws.stet](proofs/write_laws.stet)).
- **Each read** clears only flags that were named.
- **A wait** is only done once its reads have shown its value, and one that confirms a reset is never done at a read of all ones. It never reads after a match, or more often than its tries, and only gives up when it has used them all. Failed attempts count as tries. Unless its pause is zero, it makes it once between any two attempts, whether the first failed or didn't match, and never after its last try. However the run ends, the wait and its gets return every clear-on-read bit that its successful reads showed in their fields ([reading.stet](reading.stet)).
- **Retries.** An access that fails is tried again unchanged, as often as you allowed and no more. The only exceptions are those under [Retries](#retries): it's in the table, it was canceled or timed out, or it was a wait's last try. Only `set_retries` changes the number ([reading.stet](reading.stet), [writing.stet](writing.stet)). If a retried write reaches the block twice, the second changes nothing and fires nothing, whatever flags were raised in between ([proofs/write_laws.stet](proofs/write_laws.stet)).
- **Refusals.** A refused `run` or `apply` has made no read, write or pause, and has forgotten nothing. An accepted one never turns out to lack a neighbor partway through.
- **Why a request is refused.** Either a change is invalid (an unknown field, the wrong kind, a bad value or no tries), or the planner has put together changes that would be unsafe whether or not it read their word. That no other way of sharing accesses would have worked is only tested. A saved plan is refused if it lacks a neighbor, and otherwise only if it was made for another layout.
- **The memory.** What's remembered stays true through a run and the resets that it fires, even if a wait gives up or the bus fails, and whether or not a failed write landed. Everything is forgotten if a write that resets the block fails, or if the run stops after a reset and before the wait that confirms it has matched. `must_keep` bits are only learned by reading them. `assume` and `assume_reset` keep the memory true if you're right. `assume` takes any value that fits a setting or a write-only field, and forgets no other.

The proofs take these on trust. If one is false, a run can overwrite a neighbor or remember a wrong value, and still succeed:
- What was remembered was true when the run began.
- Each field behaves as its kind says, so writing a setting or a write-only field does nothing but store the value. **A retry could send a value twice to a queue or an unlock key that's declared as one of those.**
- Settings, write-only fields and `must_keep` bits change only by the driver's writes to their own word, or by a marked trigger. An unmarked trigger leaves them alone.
- A marked trigger gives the fields their `reset` values before the next access. If that's a wait, it has until the read that matches, and needn't at all if none does.
- Settings and `must_keep` bits read back as they were left. A wait's reads that don't match may show anything there, but **the read that matches is believed,** and so are the clear-on-read bits in all of them.
- A write that your `Bus` answers with `:done` has reached the block unchanged. One that fails lands whole, before the next access, or never.

Where else the proofs stop:
- A read that fails may have cleared flags, and those are lost.
- That a pause really takes its time is up to your `Bus`.
- For `run`, they cover a plan that was made for the driver's layout. It tells layouts apart by a hash, and is proved to refuse a plan with another. That different layouts get different hashes is only tested.
- They don't rule out a panic.

Only tested:
- A valid layout is accepted, a refusal names the right field, and odd layouts and changes cause no panic.
- Sharing accesses another way wouldn't have made a request's plan shorter, or saved it from refusal. Both are tried on random layouts with some fields remembered. The second is also tried on every word of three one-bit fields, with every request of four changes that has no `:then`, pause or wait.
- `steps()` shows what's sent, `group_by_word` keeps what it promises, a failed write forgets no more than it was setting, and a wait that doesn't confirm a reset forgets nothing.
- A write isn't made once a deadline has passed or the work has been canceled, and nothing is forgotten for it. Random runs meet a deadline at any call of the bus.
- A run that succeeds after retries returns and remembers just what it would have with no failure, and has the same effects. Random runs on a lossy bus are compared with a twin that has no failures.
- The simulator. Random sessions on random layouts compare the driver and the simulator with a plain planner and an ideal block, through resets, pauses, waits, saved plans and bus failures. Their units' `must_keep` bits differ from the `reset` values. Nothing has been run on real hardware.
