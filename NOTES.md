# Notes

## Open questions
- **May a plan reorder changes to be shorter?** The spec doesn't say. Starting a drive before its speed is set would do harm, so the listed order is kept unless the caller allows another.
- **Is a read "safe" if the flags that it clears are handed back?** Taken as no. A flag is only cleared if the request names it.
- **Is a neighbor that the block changes by itself "safely readable"?** Taken as no. It could change between the read and the write, and writing back an old "enabled" would undo a trip.
- **Does rule 4 let a saved plan be refused where a new one would read the missing neighbor?** Taken as yes. A plan's steps are what its caller was shown, so they never change. It isn't refused for a neighbor that its own earlier steps read or set. The alternative is for `run` to add the read, and for `Interrupted` to list the steps that it made.
- **May a trigger share a write with the changes listed just before it, and with other triggers?** Taken as yes, so `[:fire("stop"), :fire("start")]` in one word fires both at once. A block that needs them apart takes two requests. Always splitting them would leave no way to start two axes together, or to fire a trigger beside a live field.
- **Should a layout say which triggers reset the block?** Taken as no, and left to the caller. A change that follows such a trigger in one request writes its neighbors' old values back over the reset ones. If the layout said so, the plan could read them again or be refused.
- **Should addresses have a unit?** Taken as no, so two words only clash if their addresses are equal. A 32-bit word at 0 and another at 2 are accepted, and on a bus that addresses bytes, writing one would alter the other.

## Rules that must always hold
1. Changing one field never clears, triggers or alters another.
2. Reserved bits are always written as my layout demands.
3. If a plan needs a neighbor's value that is neither remembered nor safely readable, it's refused before anything is written.
4. A request that can be carried out safely, in the order I gave, isn't refused, and does just what I asked.
5. What the package remembers is what the block holds, even after the bus has failed.
6. `must_keep` bits are only ever written with a value that was read from the block.

## Other rules
- A `:set` is always written, even if the field is remembered to hold that value.
- Clearing a clear-on-read flag is a read, so it never moves ahead of a write. A word's flags of that kind have to be listed with no write between them.
- `must_keep` bits aren't read before every write, so a write undoes any change that the block has made to them since they were read. If they aren't remembered and can't safely be read, the request is refused, as for any neighbor.
- Clearing no bits makes no access. A value that's too large, or a trigger's code of zero, is refused.
- After a failed write, the fields that it was setting are forgotten, and their neighbors aren't. Nothing is retried or undone.
