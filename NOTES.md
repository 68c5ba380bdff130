# Notes

## Open questions
- **Should a word be read when its write needs nothing from the read?** Taken as no. The case that was given for resets has `[:set("fan", 2), :fire("restart")]` read 0x14 first, though the fan's only neighbor is write-only and remembered. No rule calls for that read, and "a short sequence" rules it out, so only the two writes are made.

## Rules that must always hold
1. Changing one field never clears, triggers or alters another, unless it fires a trigger that my layout says resets the block.
2. Reserved bits are always written as my layout demands.
3. If a plan needs a neighbor's value that is neither remembered nor safely readable, it's refused before anything is written.
4. A request that can be carried out safely, in the order I gave, isn't refused, and does just what I asked.
5. What the package remembers is what the block holds, through resets and bus failures.
6. `must_keep` bits are only ever written with a value that was read from the block.
7. No write carries a neighbor's value from before a reset that the package fired, or may have fired.

## Other rules
- A plan keeps the listed order, even where another would be shorter.
- A read clears only flags that the request names. Handing the others back wouldn't make it safe.
- A live neighbor isn't safely readable, since it could change between the read and the write.
- A saved plan's steps never change, so it's refused where a new plan would read the missing neighbor.
- A trigger may share a write with the changes just before it, and with other triggers, unless they follow one that resets. So `[:fire("stop"), :fire("start")]` in one word fires both at once, and a block that needs them apart takes two requests.
- A write that resets the block needs its neighbors like any other.
- Addresses have no unit, so two words only clash if their addresses are equal.
- A `:set` is always written, even if the field is remembered to hold that value.
- Clearing a clear-on-read flag is a read, so it never moves ahead of a write. A word's flags of that kind have to be listed with no write between them.
- `must_keep` bits aren't read before every write, so a write undoes any change that the block has made to them since they were read. If they aren't remembered and can't safely be read, the request is refused, as for any neighbor.
- Clearing no bits makes no access. A value that's too large, or a trigger's code of zero, is refused.
- After a failed write, the fields that it was setting are forgotten, and their neighbors aren't, unless it would have reset the block. Nothing is retried or undone.
