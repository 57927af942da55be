# Notes

## Open questions about the spec
- **Which yellow entries "survive"?** Here it's every one that a member of the new majority knows
  of. Those that the latest majority was ordering keep their places, since they may be green
  somewhere. Those left over from earlier majorities come next, and then the red ones. The other
  reading would turn the leftovers red again.
- **A majority of what?** Here it's more than half of all the offices, whose number is fixed, and
  not of the previous majority. Headquarters has no extra vote, so an even split numbers nothing.
- **What color is an entry that a majority is ordering right now?** It keeps the color it had. The
  spec makes it yellow only if the group is interrupted.

## Rules that must always hold
1. Two offices never disagree about an exhibit: every green list is a prefix of one common list.
2. An exhibit number is permanent, and no entry gets two.
3. A minority never assigns an exhibit number. It only learns those that others have assigned.
4. A new majority places the surviving yellow entries before the red ones.
5. An office always accepts an entry and never forgets one, and a color never goes backward.
6. If a majority stays connected, every entry that its members know of turns green at all of them.
7. Every change of color is printed, once.
