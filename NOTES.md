# Notes

## Open questions
1. **Is `may use tasks` an acceptable grant?** To keep a write that was never sent from making it forget, the driver asks Stet whether the work has been canceled. Each importer has to grant that, and there's no narrower grant. I took it that the ticket calls for this, since a `:canceled` doesn't say whether the `Bus` got the write.

## Rules that must always hold
1. Changing one field never clears, triggers or alters another, unless it fires a trigger that my layout says resets the block.
2. Reserved bits are always written as my layout demands.
3. If a plan needs a neighbor's value that is neither remembered nor safely readable, it's refused before anything is written.
4. A request that can be carried out safely, in the order I gave, isn't refused, and does just what I asked.
5. What the package remembers is what the block holds, through resets and bus failures.
6. `must_keep` bits are only ever written with a value that was read from the block.
7. No write carries a neighbor's value from before a reset that the package fired, or may have fired.
8. A sequence is refused whole, before any access or pause, or not at all.
9. Nothing listed after a wait is done unless a read showed its value, and a wait never reads more often than its tries. Each attempt uses one up.
10. Each flag that a wait's successful reads clear is handed back, however the run ends, unless I asked to clear it.
11. No access is retried more often than I allowed, and with zero retries none is.
12. A run that succeeds after retries leaves the settings, and what's remembered of them, as it would have with no failure.
13. An access that fires a trigger, may clear a flag or sets a live field is never retried.
14. No write carries a value that was assumed from a reset whose confirming wait didn't match.
15. Grouping leaves every trigger with the same changes before it, and the same after it.
16. A wait that gives up has paused between every two of its tries, unless its pause is zero.

## Other rules
- A plan keeps the listed order, even where another would be shorter.
- A word isn't read when its write needs nothing from the read.
- A read clears only flags that the request names. Handing the others back wouldn't make it safe.
- A live neighbor isn't safely readable, since it could change between the read and the write.
- A saved plan's steps never change, so it's refused where a new plan would read the missing neighbor.
- A trigger may share a write with the changes just before it, and with other triggers, unless they follow one that resets. So `[:fire("stop"), :fire("start")]` in one word fires both at once, and a block that needs them apart needs a `:then` between them.
- A write that resets the block needs its neighbors like any other.
- Addresses have no unit, so two words only clash if their addresses are equal.
- A `:set` is always written, even if the field is remembered to hold that value.
- Clearing a clear-on-read flag is a read, so it never moves ahead of a write. A word's flags of that kind have to be listed with no write between them.
- `must_keep` bits aren't read before every write, so a write undoes any change that the block has made to them since they were read. If they aren't remembered and can't safely be read, the request is refused, as for any neighbor.
- Clearing no bits makes no access. A value that's too large, or a trigger's code of zero, is refused.
- After a failed write, the fields that it was setting are forgotten, and their neighbors aren't, unless it would have reset the block. Nothing is undone.
- An access is retried if the bus answers `:failed` or `:malformed`. `:timed_out` counts as canceled, since that's how Stet delivers a deadline, and a bus's own `:canceled` when the task wasn't canceled. A pause is never retried.
- A write is retried even if its word has triggers or flags, so long as it leaves them alone. A read isn't if its word has any clear-on-read flag, even one that I only asked to clear.
- A wait whose last try fails is interrupted, whatever retries are left.
- Pauses that are next to each other aren't added up. Each is a step.
- Only a word's own bits count toward a read of all ones, whatever the bus gives above them.
- A wait always reads, even if its field is remembered to hold the value. It uses all its tries, even once the flags that it has collected can no longer match.
- Grouping by word gathers the earlier changes to a wait's or a trigger's word just before it, so that they can share its accesses.
- For the simulator's orders, a read whose request is lost doesn't count, and one whose reply is lost does. Of two orders for one field and one read, the later wins. A pause isn't an access, so `fail_after` doesn't count it. A new `fail_after` replaces what's left of the last, and one for zero times fails nothing.
- A pause that a deadline or a cancel cuts short interrupts the run, and isn't counted as done, if the bus answers `:canceled`.
