# Notes

## Open questions
- **May a plan reorder changes to be shorter?** The spec doesn't say. Starting a drive before its speed is set would do harm, so the listed order is kept unless the caller allows another.
- **Is a read "safe" if the flags that it clears are handed back?** Taken as no. A flag is only cleared if the request names it.
- **Is a neighbor that the block changes by itself "safely readable"?** Taken as no. It could change between the read and the write, and writing back an old "enabled" would undo a trip.
- **Does rule 4 let a saved plan be refused where a new one would read the missing neighbor?** Taken as yes. A plan's steps are what its caller was shown, so they never change. It isn't refused for a neighbor that its own earlier steps read or set.

## Rules that must always hold
1. Changing one field never clears, triggers or alters another.
2. Reserved bits are always written as my layout demands.
3. If a plan needs a neighbor's value that is neither remembered nor safely readable, it's refused before anything is written.
4. A request that can be carried out safely, in the order I gave, isn't refused, and does just what I asked.
5. What the package remembers is what the block holds, even after the bus has failed.

## Other rules
- A `:set` is always written, even if the field is remembered to hold that value.
- Naming a field twice in a row makes two accesses, so a setting can be pulsed. A `:get` that follows a write to its word reads after it.
- Clearing no bits makes no access. A value that's too large, or a trigger's code of zero, is refused.
- After a failed write, the fields that it was setting are forgotten, and their neighbors aren't. Nothing is retried or undone.
- Addresses have no unit, so two words only clash if their addresses are equal.
