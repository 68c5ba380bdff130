# Notes

## Rules that must always hold
1. Changing one field never clears, triggers or alters another, unless it fires a trigger that my layout says resets the block.
2. Reserved bits are always written as my layout demands, and `must_keep` bits only ever with a value that was read from the block.
3. A request is refused whole, before any access or pause, or not at all. It's refused if it needs a neighbor's value that is neither remembered nor safely readable.
4. A request that can be carried out safely, in the order I gave, isn't refused, and does just what I asked.
5. What the package remembers is what the block holds, through resets and bus failures.
6. No write carries a neighbor's value from before a reset that the package fired or may have fired, or a value that was assumed from a reset whose confirming wait didn't match.
7. Nothing listed after a wait is done unless a read showed its value. Each attempt uses up one of the wait's tries, so it never reads more often than that. If it gives up, it has paused between every two tries, unless its pause is zero.
8. Each flag that a wait's successful reads clear is handed back, however the run ends, unless I asked to clear it.
9. No access is retried more often than I allowed. None is retried if I allowed zero, or if it fires a trigger, may clear a flag or sets a live field.
10. A run that succeeds after retries leaves the settings, and what's remembered of them, as it would have with no failure.
11. Grouping leaves every trigger with the same changes before it, and the same after it.

## Other rules
- Triggers that share a write fire at once, so a block that needs `[:fire("stop"), :fire("start")]` apart needs a `:then` between them.
- A request to fire a reset is refused if its write would lack a neighbor, even though the reset would replace that neighbor's value.
- A `:set` is always written, even if the field is remembered to hold that value.
- Clearing a clear-on-read flag is a read, so it never moves ahead of a write. A word's flags of that kind have to be listed with no write between them.
- `must_keep` bits aren't read before every write, so a write undoes any change that the block has made to them since they were read. If they aren't remembered and can't safely be read, the request is refused.
- Clearing no bits makes no access. A value that's too large, or a trigger's code of zero, is refused.
- An access that ends with `:malformed` is retried like one that ends with `:failed`. A pause is never retried.
- Pauses that are next to each other aren't added up.
- A pause that a deadline or a cancel cuts short interrupts the run, and isn't counted as done, if the bus answers `:canceled`.
- Only a word's own bits count toward a read of all ones, whatever the bus gives above them.
- A wait always reads, even if its field is remembered to hold the value. It uses all its tries, even once the flags that it has collected can no longer match.
- Grouping by word gathers the earlier changes to a wait's or a trigger's word just before it, so that they can share its accesses.
- For the simulator's `poke_before_read`, a read whose request is lost doesn't count, and one whose reply is lost does. Of two orders for one field and one read, the later wins.
- The simulator's `fail_after` doesn't count pauses. A new one replaces what's left of the last, and one for zero times fails nothing.
