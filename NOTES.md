# Notes

## Open questions
- **May a plan reorder changes to be shorter?** The spec doesn't say. Starting a drive before its speed is set would do harm, so the listed order is kept unless the caller allows another.
- **Is a read "safe" if the flags that it clears are handed back?** Taken as no. A flag is only cleared if the request names it.
- **Is a neighbor that the block changes by itself "safely readable"?** Taken as no. It could change between the read and the write, and writing back an old "enabled" would undo a trip.

## Rules that must always hold
1. Changing one field never clears, triggers or alters another.
2. Reserved bits are always written as my layout demands.
3. If a plan needs a neighbor's value that is neither remembered nor safely readable, it's refused before anything is written.
4. A request that can be carried out safely isn't refused, and does just what I asked.
5. What the package remembers is what the block holds, even after the bus has failed.
