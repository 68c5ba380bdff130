# Reviews

## 2027-01-08, after retries (182d42f)
**No bug found.**

### What I tried
All of it ran from a separate program that imports the package.
- 200,000 random sessions, with 4.7 million runs, against a new model that makes the changes one at a time. They had words of 1 to 64 bits, odd names, every kind of field, resets, waits, saved plans, 0 to 3 retries, and lost requests and replies. No value, memory, neighbor, reserved bit or count of triggers was wrong, and `group_by_word` never got a good request refused.
- A deadline and a cancel during a read, a write and a pause, with unlimited retries, on a bus that answers `:failed` or `:done` regardless. No access followed either.
- Empty requests, the longest pause, fields at impossible positions, and a plan run on a layout whose address differs by one, near 2^53 and 2^64.
- Size: 8 million changes were grouped, planned and simulated in 2.4 s. Pending `poke_before_read` orders cost their number squared: 10,000 took 0.1 s to use up, 100,000 took 9 s and 200,000 took 43 s. README.md only promises several.

### For the owner to decide
Each of these follows a ticket, README.md or NOTES.md, so I don't count it as a bug. I saw each, and each could hurt a user. The worst are first. The fields are those of the tickets' cases.

1. **The README's restart and wait can overwrite a neighbor, if a starting block reads as all ones.** With one read of 0xff, `[:fire("restart"), :wait("ready", 1, 5, 100), :set("fan", 3)]` matches at once, writes 0xf6, changes `level` from 0 to 15, and succeeds. README.md says to wait for a value that can't show by accident, but its example waits for a 1. Such a read also invents flags: `[:fire("restart"), :get("alarms"), :wait("busy", 0, 5, 100)]` returned 7 for `alarms`, though none was raised.
2. **Retries shorten a wait, which then blames the block** (open question 2). Take a block that's ready at its third read, and 3 retries. `[:wait("ready", 1, 5, 100)]` succeeds on a good link. If the first three requests are lost, it fails with `GaveUp` after two real reads and one pause, and nothing in that says that the bus failed. A wait with one try is never retried.
3. **A wait can't ride out a block that's silent while it restarts.** With 2 retries, `[:fire("restart"), :wait("ready", 1, 50, 100)]` makes three attempts with no pause, and is interrupted. Such a block needs a `:pause` first.
4. **A write-only field may be written twice.** With a lost reply, `[:set("speed", 5), :set("ramp", 5)]` reaches the block twice. That's harmless for a stored value, but a queue's input or an unlock key that's declared `:write_only` would get a duplicate. As a `:trigger` it wouldn't be retried, but then it can't be sent a zero.
5. **`group_by_word` reorders the values that come back, and moves changes across triggers that don't reset.** `[:get("level"), :get("gain"), :get("fan")]` returns `[9, 7, 0]`, and after grouping `[7, 9, 0]`. Grouped, `[:set("gain", 4), :fire("start"), :set("gain", 5)]` starts before either gain is set. README.md only says to use it if the order doesn't matter.
6. **A clear-on-read flag can be lost.** If the reply to `[:get("alarms")]` is lost, the run is interrupted with no values, and the alarms are gone. `[:clear("alarms"), :wait("busy", 0, 5, 10)]` discards alarms that are raised during the wait. A wait returns counts of 1 and 1 as 1.
7. **A change that the driver didn't make is undone without warning.** After `limit` was poked from 2 to 7, `[:set("gain", 5)]` put it back to 2. The same happened to `must_keep` bits that had changed since they were read.
8. **One lost request still interrupts a write that clears a flag** (open question 1). With 5 retries, `[:set("mode", 2), :clear("faults")]` gets one attempt.
9. **`[:fire("stop"), :fire("start")]` fires both in one write,** so the block picks the order. The simulator fired `start` first.
10. **Overlapping words are accepted,** such as 32 bits at address 0 and 16 bits at address 2.
