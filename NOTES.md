# Notes

## Open questions about the spec
None.

## Rules that must always hold
1. Two offices never disagree about an exhibit or a green notice: every green list is a prefix of
   one common list.
2. An exhibit number is permanent, and no entry gets two. Exhibits run 1, 2, 3 with no gap, and a
   notice takes no number.
3. A minority never assigns an exhibit number. It only learns those that others have assigned.
4. A new majority places the surviving yellow entries before the red ones. An entry that's yellow at
   any of its members gets an earlier place from it than one that's only red there.
5. An office always accepts an entry and never forgets one, and a color never goes backward. That's
   so of an office that isn't open too, so a closed office's entries are never lost.
6. If a majority stays connected, every entry that its members know of turns green at all of them.
   The members of a minority come to agree on every color too, and `settle` always ends.
7. Every change of color is printed, once, and no other is.
8. An entry turns yellow only when a majority is interrupted while ordering it, or when another
   office says that it's yellow. A minority's own entries stay red.
9. Every entry is one that some office registered, and has the title or notice that it was given.
10. An office's entries are placed in the order that it registered them.
11. No two offices' names are printed as the same text, and none has a blank character.
12. However openings and closings are interrupted, two separated groups are never both majorities.
13. A majority stays one until its connections change. So it gives no place to a notice after which
    it would have half of the open offices or fewer. Such a notice keeps its color, reaches the
    other members and waits. It's the only exception to rules 4, 6, 10 and 17.
14. An entry is urgent at every office that knows of it, or at none.
15. Urgency never moves an entry that already has a place. An overruled place is no place, so
    urgency may pass it.
16. Urgency changes nothing in the transcript of a script that has no urgent entry.
17. A red urgent entry doesn't pass a yellow entry, and no urgent entry passes its own office's
    earlier entries. Rules 4 and 10 hold of it as of any other.
18. Among waiting entries of one color, an urgent entry with none of its own office's ordinary
    entries ahead of it is placed before every ordinary entry.

## Other rules
- The open offices are those on the `offices` line or opened by a notice, less those closed by one.
  Closing is for good, even if it's placed before the opening, and closing again changes nothing.
- A group goes by its members' green notices, and the longest copy that any of them holds of the
  latest majority's order. It's a majority if it has more than half of the offices that are open by
  those green notices, and after each further notice in that order. A notice with no place there has
  no effect. The line of groups says the same, even before the members have exchanged histories.
- No office has an extra vote, so an even split numbers nothing.
- An office that isn't open accepts entries, learns, leads and holds up its group like any member.
- A majority always places next the first waiting entry that it may, so a notice that had to wait is
  placed as soon as another notice, or a new group, allows it.
- An entry that went ahead of its office's waiting notice can turn yellow while that stays red. It
  then stays ahead, even in a majority that could place the notice.
- `show` lists an office's entries that have a place, and then those that are waiting. So a yellow
  notice that has to wait comes after the red entries that went ahead of it.
- An entry keeps its color while a majority is ordering it.
- Every yellow entry that a member of the new majority knows of survives. Those that the latest
  majority was ordering keep their places, since they may be green somewhere. Those left over from
  earlier majorities come next, and then the red ones.
- Yellow entries whose proposed order was overruled, even by a majority that ordered nothing, have
  no place, and wait for one again. examples/overruled.txt shows this.
- A color is one office's view, so an entry can be green at one office and yellow at another.
- An office that first hears of an entry as yellow or green skips the earlier colors.
- A majority that changes before its leader has read every member's history has ordered nothing, so
  its red entries stay red. If it changes later, they turn yellow wherever its order has arrived.
- A change of group loses all the messages that were waiting for its members, even between two that
  stay together. The exchange makes up for them.
- A group's leader is its member that comes first in the list of offices. `open` adds to its end.
- `open` changes its group's connections, so it interrupts a majority as `join` does.
- Members of a minority pass their red and yellow entries to each other too.
- Waiting entries of one color that no urgent entry takes along come last, in the order that the
  leader heard of them. `show` lists them in the same way, by when that office heard of them.
- A notice that has to wait doesn't hold back its office's urgent entry. Once that has a place, the
  notice waits like any other.
- A member that's left out of every `step` holds up its group, until it's stepped or split off.
- A `split` or a `join` that leaves a group's members as they were doesn't interrupt it.
- An entry is named by its office and a count, as in `north/2`. Two with one title are two entries.
- An office's name is one word, and its case matters. Runs of spaces in a title become one space.
- The names on the `offices` line are checked from left to right, and the first mistake is reported.
  Within one name, a leading `#` comes first, then a control character, and then a blank one. The
  new name in `open` is checked in the same way, and can't be a closed office's. Anywhere else, such
  a name is just one that no office has.
- `open` and `close` are checked for their form first, and then their names from left to right. The
  new office doesn't exist yet, so `open east at east` is a mistake.
- White space is what separates words: a space, a tab, a form feed or a carriage return. So a
  vertical tab or a no-break space can't follow a carriage return.
- A line is checked for UTF-8 first, then for a carriage return or a line separator, and then for
  any other mistake. A separator is refused even at the very end of a line.
- Each line of a script runs as it's read, and nothing is settled at the end unless it says so.
