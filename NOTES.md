# Notes

## Rules that must always hold
1. Two offices never disagree about an exhibit or a green notice: every green list is a prefix of
   one common list.
2. An exhibit number is permanent, and no entry gets two. Exhibits run 1, 2, 3 with no gap, and a
   notice takes no number.
3. A minority never assigns an exhibit number. It only learns those that others have assigned.
4. However openings and closings are interrupted, two separated groups are never both majorities.
5. A majority stays one until its connections change. So it gives no place to a notice after which
   it would have half of the open offices or fewer. Such a notice keeps its color, reaches the
   other members and waits. It's the only exception to rules 6, 7 and 8.
6. A new majority places the surviving yellow entries before the red ones, even urgent red ones. An
   entry that's yellow at any of its members gets an earlier place from it than one that's only red
   there.
7. An office's entries, urgent or not, are placed in the order that it registered them.
8. If a majority stays connected, every entry that its members know of turns green at all of them.
   The members of a minority come to agree on every color too, and `settle` always ends.
9. An office always accepts an entry and never forgets one, and a color never goes backward. That's
   so of an office that isn't open too, so a closed office's entries are never lost.
10. An entry turns yellow only when a majority is interrupted while ordering it, or when another
    office says that it's yellow. A minority's own entries stay red.
11. Every entry is one that some office registered. Wherever it's known, it has the title or notice
    that it was given, and is urgent just if it was registered as urgent.
12. Urgency never moves an entry that already has a place. An overruled place is no place, so
    urgency may pass it.
13. Among waiting entries of one color, an urgent entry with none of its own office's ordinary
    entries ahead of it is placed before every ordinary entry.
14. Every change of color is printed, once, and no other is.
15. No two offices' names are printed as the same text, and none has a blank character.

## Other rules
### Groups and messages
- The line of groups says whether a group is a majority even before its members have exchanged
  histories.
- A change of group loses all the messages that were waiting for its members, even between two that
  stay together. The exchange makes up for them.
- `open` changes its group's connections, so it interrupts a majority as `join` does.
- A member that's left out of every `step` holds up its group, until it's stepped or split off.

### Colors and places
- An entry keeps its color while a majority is ordering it.
- An office that first hears of an entry as yellow or green skips the earlier colors.
- A majority that changes before its leader has read every member's history has ordered nothing, so
  its red entries stay red. If it changes later, they turn yellow wherever its order has arrived.
- In a new majority, the yellow entries that the latest majority was ordering keep their places,
  since they may be green somewhere. Those left over from earlier majorities come next.
- A majority overrules the places that it didn't hear of even if it orders nothing itself.
  examples/overruled.txt shows this.
- `show` lists an office's entries that have a place, and then those that are waiting. So a yellow
  notice that has to wait comes after the red entries that went ahead of it.

### Notices
- A closing counts even if it's placed before the opening, and closing again changes nothing.
- An entry that went ahead of its office's waiting notice can turn yellow while that stays red. It
  then stays ahead, even in a majority that could place the notice.
- Once an urgent entry has passed its office's waiting notice, that notice waits like any other.

### Scripts
- Two entries with one title are two entries. Runs of white space in a title become one space.
- An office's name is one word, and its case matters.
- The names on the `offices` line are checked from left to right, and the first mistake is reported.
  Within one name, a leading `#` comes first, then a control character, and then a blank one. The
  new name in `open` is checked in the same way, and can't be a closed office's. Anywhere else, such
  a name is just one that no office has.
- `open` and `close` are checked for their form first, and then their names from left to right. The
  new office doesn't exist yet, so `open east at east` is a mistake.
- White space is what separates words: a space, a tab, a form feed or a carriage return. So a
  vertical tab or a no-break space can't follow a carriage return.
- A line is checked for UTF-8 first, then for a carriage return or a line separator, and then for
  any other mistake.
- Each line of a script runs as it's read, and nothing is settled at the end unless it says so.
