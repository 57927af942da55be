# Notes

## Open questions about the spec
None.

## Rules that must always hold
1. Two offices never disagree about an exhibit: every green list is a prefix of one common list.
2. An exhibit number is permanent, and no entry gets two.
3. A minority never assigns an exhibit number. It only learns those that others have assigned.
4. A new majority places the surviving yellow entries before the red ones. An entry that's yellow at
   any of its members gets a lower number from it than one that's only red there.
5. An office always accepts an entry and never forgets one, and a color never goes backward.
6. If a majority stays connected, every entry that its members know of turns green at all of them.
   The members of a minority come to agree on every color too, and `settle` always ends.
7. Every change of color is printed, once, and no other is.
8. An entry turns yellow only when a majority is interrupted while ordering it, or when another
   office says that it's yellow. A minority's own entries stay red.
9. Every entry is one that some office registered, and has the title that it was given.
10. An office's entries are numbered in the order that it registered them.
11. No two offices' names are printed as the same text.

## Other rules
- A majority is more than half of all the offices, and none has an extra vote, so an even split
  numbers nothing.
- An entry keeps its color while a majority is ordering it.
- Every yellow entry that a member of the new majority knows of survives. Those that the latest
  majority was ordering keep their places, since they may be green somewhere. Those left over from
  earlier majorities come next, and then the red ones.
- Yellow entries whose proposed order was overruled, even by a majority that ordered nothing, go by
  when the next leader heard of them. examples/overruled.txt shows this.
- A color is one office's view, so an entry can be green at one office and yellow at another.
- An office that first hears of an entry as yellow or green skips the earlier colors.
- A majority that changes before its leader has read every member's history has ordered nothing, so
  its red entries stay red. If it changes later, they turn yellow wherever its order has arrived.
- A change of group loses all the messages that were waiting for its members, even between two that
  stay together. The exchange makes up for them.
- A group's leader is its member that comes first on the `offices` line.
- Members of a minority pass their red and yellow entries to each other too.
- Waiting entries of one color are placed in the order that the leader heard of them.
- A member that's left out of every `step` holds up its group, until it's stepped or split off.
- A `split` or a `join` that leaves a group's members as they were doesn't interrupt it.
- An entry is named by its office and a count, as in `north/2`. Two with one title are two entries.
- An office's name is one word, and its case matters. Runs of spaces in a title become one space.
- The names on the `offices` line are checked from left to right, and the first mistake is reported.
  Within one name, a leading `#` comes before a control character. In any other command, such a name
  is just one that no office has.
- White space is what separates words: a space, a tab, a form feed or a carriage return. So a
  vertical tab or a no-break space can't follow a carriage return.
- A line is checked for UTF-8 first, then for a carriage return, and then for any other mistake.
- Each line of a script runs as it's read, and nothing is settled at the end unless it says so.
