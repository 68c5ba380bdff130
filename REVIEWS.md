# Reviews

## 2027-01-08, after retries (182d42f)
**No bug found.**

### What I tried
All of it ran from a separate program that imports the package.
- 200,000 random sessions, with 4.7 million runs, against a new model that makes the changes one at a time. They had words of 1 to 64 bits, odd names, every kind of field, resets, waits, saved plans, 0 to 3 retries, and lost requests and replies. No value, memory, neighbor, reserved bit or count of triggers was wrong, and `group_by_word` never got a good request refused.
- A deadline and a cancel during a read, a write and a pause, with unlimited retries, on a bus that answers `:failed` or `:done` regardless. No access followed either.
- Empty requests, the longest pause, fields at impossible positions, and a plan run on a layout whose address differs by one, near 2^53 and 2^64.
- Size: 8 million changes were grouped, planned and simulated in 2.4 s. Pending `poke_before_read` orders cost their number squared: 10,000 took 0.1 s to use up, 100,000 took 9 s and 200,000 took 43 s. README.md only promises several.

### For the owner to decide
Each of these follows a ticket, README.md or NOTES.md, so I don't count it as a bug. I saw each, and each could hurt a user. The worst are first. The fields are those of the tickets' cases.

1. **The README's restart and wait can overwrite a neighbor, if a starting block reads as all ones.** With one read of 0xff, `[:fire("restart"), :wait("ready", 1, 5, 100), :set("fan", 3)]` matches at once, writes 0xf6, changes `level` from 0 to 15, and succeeds. README.md says to wait for a value that can't show by accident, but its example waits for a 1. Such a read also invents flags: `[:fire("restart"), :get("alarms"), :wait("busy", 0, 5, 100)]` returned 7 for `alarms`, though none was raised.
2. **Retries shorten a wait, which then blames the block** (open question 2). Take a block that's ready at its third read, and 3 retries. `[:wait("ready", 1, 5, 100)]` succeeds on a good link. If the first three requests are lost, it fails with `GaveUp` after two real reads and one pause, and nothing in that says that the bus failed. A wait with one try is never retried.
3. **A wait can't ride out a block that's silent while it restarts.** With 2 retries, `[:fire("restart"), :wait("ready", 1, 50, 100)]` makes three attempts with no pause, and is interrupted. Such a block needs a `:pause` first.
4. **A write-only field may be written twice.** With a lost reply, `[:set("speed", 5), :set("ramp", 5)]` reaches the block twice. That's harmless for a stored value, but a queue's input or an unlock key that's declared `:write_only` would get a duplicate. As a `:trigger` it wouldn't be retried, but then it can't be sent a zero.
5. **`group_by_word` reorders the values that come back, and moves changes across triggers that don't reset.** `[:get("level"), :get("gain"), :get("fan")]` returns `[9, 7, 0]`, and after grouping `[7, 9, 0]`. Grouped, `[:set("gain", 4), :fire("start"), :set("gain", 5)]` starts before either gain is set. README.md only says to use it if the order doesn't matter.
6. **A clear-on-read flag can be lost.** If the reply to `[:get("alarms")]` is lost, the run is interrupted with no values, and the alarms are gone. `[:clear("alarms"), :wait("busy", 0, 5, 10)]` discards alarms that are raised during the wait. A wait returns counts of 1 and 1 as 1.
7. **A change that the driver didn't make is undone without warning.** After `limit` was poked from 2 to 7, `[:set("gain", 5)]` put it back to 2. The same happened to `must_keep` bits that had changed since they were read.
8. **One lost request still interrupts a write that clears a flag** (open question 1). With 5 retries, `[:set("mode", 2), :clear("faults")]` gets one attempt.
9. **`[:fire("stop"), :fire("start")]` fires both in one write,** so the block picks the order. The simulator fired `start` first.
10. **Overlapping words are accepted,** such as 32 bits at address 0 and 16 bits at address 2.

## 2027-01-08, a second look (1a05684)
**No bug found.**

### What I tried
I looked where the review above didn't, again from a separate program that imports the package.
- Every request of up to five changes from a menu of 13, on two 64-bit words. Each plan ran twice, with a request or a reply lost at each of the first seven accesses, and with 0 or 1 retry. In those 20 million runs, no memory or reserved bit was wrong, and no unnamed field was changed, cleared or fired. Grouping never made a plan longer, and grouping twice changed nothing more.
- Other builds. Up to three changes, that sweep gave the same accesses and values natively, with and without optimization, in JavaScript and in WebAssembly. An importer's `stet release` passes, and the demo and the benchmark run.
- 2,000 tasks running one saved plan at once, each on its own block. Each one's `Bus` went through a second driver, whose link dropped accesses.
- Plans that outlive the text of their field names, runs inside `as_cleanup`, and a deadline on a bus that never waits. That ended a wait of two billion tries on time, and as many retries.
- 100,000 calls each of `assume`, `remembered`, `apply` and a refused `plan`, on layouts of 10 to 200,000 words, with addresses up to 2^44 apart. None averaged over a microsecond.

### For the owner to decide
These are in addition to the ten above. I saw each, and each follows a ticket, README.md or NOTES.md. The worst are first. The fields are those of the tickets' cases, unless I give them.

11. **After a bus failure, a stop can be refused.** Take a word with `rpm`, write-only, and `halt`, a trigger. The reply to `[:set("rpm", 100)]` is lost, so the drive is at 100, and `[:fire("halt")]` is refused for `rpm`. `[:set("rpm", 0), :fire("halt")]` works, but README.md doesn't say that an emergency stop has to be written that way.
12. **A restart that's never sent still makes the driver forget everything.** With its deadline already past, `[:fire("restart")]` made no access and was interrupted. The cleanup's `[:fire("halt")]` was then refused as in 11, though `rpm` was in another word and hadn't changed.
13. **A write that arrives late undoes later ones.** README.md says to answer `:failed` when the block doesn't reply in time, and only its list of what the proofs trust says that such a write mustn't land afterward. With 1 retry, I held back the first attempt of `[:set("gain", 5), :then, :set("limit", 4)]` until the end. The run succeeded with `limit` at 2, and remembered as 4. With no retries it would have been interrupted.
14. **A restart is believed even when the wait for it gives up.** With `limit` at 7, a block ignored the restart in `[:fire("restart"), :wait("ready", 1, 3, 10)]`, and the run ended in `GaveUp`. `limit` was remembered as 2, and `[:set("gain", 5)]` then changed it from 7 to 2 and succeeded. Calling `forget()` after such a `GaveUp` would avoid that, but README.md doesn't suggest it.
15. **A live neighbor invites the harm that it's meant to prevent.** In a word with `run`, live, and `dir`, a setting, `dir` can't be set, nor a fault cleared, without setting `run`. The obvious way to keep `run` is to get it and set it back. When the drive tripped in between, that turned it on again.
16. **A retried read can skip an item of a queue.** A queue's output was declared `:status`, and held 1, 2 and 3. With 1 retry and a lost reply, two gets returned `[2, 3]` and succeeded. README.md only warns of writes to a queue. As `:clear_on_read` it wouldn't be retried.
17. **A change just after a restart can be lost.** On a block that acknowledges writes but ignores them while it starts, `[:fire("restart"), :set("gain", 5)]` succeeded with `gain` at 1, and remembered as 5. README.md warns of this in bold.
