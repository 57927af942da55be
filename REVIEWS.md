# Reviews

## 2027-01-09, of d3791a7 (urgent entries)
**No bug found.** In the scripts below, `;` stands for a new line.

### What was tried
- 30,000 random scripts of every command, with up to nine offices and a `show` after each line. Each
  printed what a model in Python did. The model was written after reading the code, so it could
  share a misreading. No entry passed its office's earlier one, except a notice that had to wait.
- Those without `close`, again with `register` for `urgent`. The order of hearing differed only as a
  result of the places: an office learns green entries in their order, and a notice that an urgent
  entry takes along can change which group is a majority after an interruption.
- 3,000 scripts without `urgent` printed just what the build before that ticket does.
- Odd text: offices named `urgent`, `notice`, `at` and `a/1`, a name given twice in a command,
  titles that look like marks or notices, control characters, a byte order mark, CRLF and a lone CR.
- An empty script, one cut off within a character, a link, a folder, a full output device, a slow
  pipe, the program's own output as a script, and options at and past their limits.
- Size: 200,000 urgent entries (1.1 s), 600 notices among 100,000 waiting entries (2.6 s), 100
  hearings that come and go (2 s), 1,000 offices with 1,000 entries (4.4 s) and a 20 MB title.

### For the owner to decide
README.md or NOTES.md allows each of these, but each could hurt a user.
1. **An urgent entry can still end up behind routine letters,** which is what the ticket set out to
   stop. Each script begins `offices hq north` and ends `settle`.
   - `split north; register hq Letter; register hq Receipt; urgent hq Knife; urgent north
     Confession; join` makes the confession exhibit 4. One urgent entry at hq puts all of hq's
     earlier letters ahead of it, however many there are.
   - `split north; register north Letter; urgent north Confession; join` makes it exhibit 2. So a
     hearing can't send an entry ahead of its own letters.
   - `register hq Letter; split north; urgent north Confession; join` makes it exhibit 2, as the
     letter is yellow.
   - `split north; register hq Letter; join; urgent north Confession` makes it exhibit 2, though the
     letter had no place when it was registered. hq places the letter just before it hears of it.
2. **Urgency can swap two entries that had places,** if those were overruled. After `offices a b c d
   e; register a Letter; urgent b Knife; step a; split a b; settle`, `show` has the letter first at
   a and b. After `join; settle` the knife is exhibit 1, though c, d and e ordered nothing
   meanwhile. With `register b Knife` the letter is exhibit 1. Does "urgency never moves an entry
   that already has a place" cover an overruled place? NOTES.md says that such an entry has none.
3. **Two interruptions can undo yellow before red.** `offices a b c d e; split a; register a Red;
   settle; register b Yellow; split a b c; step a; split a b; join c d e; settle; join; settle`
   makes Red exhibit 1, though the majority a b c had placed Yellow ahead of it.
4. **A hearing that leaves before its closing is green can stop all numbering** until it's back.
   `offices hq; open east at hq; settle; close east at hq; split east; register hq Map; settle`
   leaves Map red. Only the word `minority` warns of it.
5. **Two offices can look the same.** `a`, and `a` followed by a zero-width space (U+200B), are both
   accepted, and a reader of the transcript can't tell their entries apart.
