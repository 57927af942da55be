# Reviews

## 2027-01-09, of d3791a7 (urgent entries)
**No bug found.** In the scripts below, `;` stands for a new line.

### What was tried
- 30,000 random scripts of every command, with up to nine offices and a `show` after each line. Each
  printed what a model in Python did. The model was written after reading the code, so it could
  share a misreading. No entry passed its office's earlier one, except a notice that had to wait.
- Those without `close`, again with `register` for `urgent`. The order of hearing differed only as a
  result of the places: an office learns green entries in their order, and a notice that an urgent
  entry takes along can change which group is a majority after an interruption.
- 3,000 scripts without `urgent` printed just what the build before that ticket does.
- Odd text: offices named `urgent`, `notice`, `at` and `a/1`, a name given twice in a command,
  titles that look like marks or notices, control characters, a byte order mark, CRLF and a lone CR.
- An empty script, one cut off within a character, a link, a folder, a full output device, a slow
  pipe, the program's own output as a script, and options at and past their limits.
- Size: 200,000 urgent entries (1.1 s), 600 notices among 100,000 waiting entries (2.6 s), 100
  hearings that come and go (2 s), 1,000 offices with 1,000 entries (4.4 s) and a 20 MB title.

### For the owner to decide
README.md or NOTES.md allows each of these, but each could hurt a user.
1. **An urgent entry can still end up behind routine letters,** which is what the ticket set out to
   stop. Each script begins `offices hq north` and ends `settle`.
   - `split north; register hq Letter; register hq Receipt; urgent hq Knife; urgent north
     Confession; join` makes the confession exhibit 4. One urgent entry at hq puts all of hq's
     earlier letters ahead of it, however many there are.
   - `split north; register north Letter; urgent north Confession; join` makes it exhibit 2. So a
     hearing can't send an entry ahead of its own letters.
   - `register hq Letter; split north; urgent north Confession; join` makes it exhibit 2, as the
     letter is yellow.
   - `split north; register hq Letter; join; urgent north Confession` makes it exhibit 2, though the
     letter had no place when it was registered. hq places the letter just before it hears of it.
2. **Urgency can swap two entries that had places,** if those were overruled. After `offices a b c d
   e; register a Letter; urgent b Knife; step a; split a b; settle`, `show` has the letter first at
   a and b. After `join; settle` the knife is exhibit 1, though c, d and e ordered nothing
   meanwhile. With `register b Knife` the letter is exhibit 1. Does "urgency never moves an entry
   that already has a place" cover an overruled place? NOTES.md says that such an entry has none.
3. **Two interruptions can undo yellow before red.** `offices a b c d e; split a; register a Red;
   settle; register b Yellow; split a b c; step a; split a b; join c d e; settle; join; settle`
   makes Red exhibit 1, though the majority a b c had placed Yellow ahead of it.
4. **A hearing that leaves before its closing is green can stop all numbering** until it's back.
   `offices hq; open east at hq; settle; close east at hq; split east; register hq Map; settle`
   leaves Map red. Only the word `minority` warns of it.
5. **Two offices can look the same.** `a`, and `a` followed by a zero-width space (U+200B), are both
   accepted, and a reader of the transcript can't tell their entries apart.

## 2027-01-09, of a984536 (openings, closings and long inquiries)
**No bug found.** This review looked where the one above didn't. Again, `;` stands for a new line.

### What was tried
- 40,000 random scripts of up to 120 commands and eight offices, with a `show` after each line. They
  were judged by the rules in NOTES.md, from their transcripts alone, with no model of the messages.
  In over 11,000, a notice was still waiting in a settled majority.
  - The printed changes added up to `show`'s lists, and the `open:` lines followed from the green
    notices. No office knew of an entry without knowing of that office's earlier ones.
  - There were never two majorities, and each had more than half of the offices that were open by its
    green notices. Once settled, it left waiting only notices that it couldn't place.
  - An office's entry passed its earlier notice only if some majority had been unable to place that.
- The same scripts without `show`, with `step`s in place of `settle`, and with a `split` or a `join`
  after each line that only restated a group. None of those altered a change of color.
- 3,000 scripts without notices or urgent entries, and 500 `--random` runs, printed just what the
  build before `open` and `close` does (239bbd2). Each `--random` transcript replayed as a script.
- Text that resembles a comment, a space or a line end, UTF-16, odd file names, escapes in error
  messages, and closed standard streams.
- Size: 200,000 entries that were settled one by one, kept in a minority or held up by one member
  (under 1 s each), 400,000 changes of connections with no entries (0.6 s), and the inquiries in
  case 5. README.md's figures for 12,000 random entries and for 4,000 offices are right.

### For the owner to decide
README.md or NOTES.md allows each of these, but each could hurt a user.
1. **A comment or a stray character on the `offices` line can still make extra offices,** with no
   warning. `offices a b c# three offices; split a b; register a Map; settle` has five offices, so
   a and b are a minority and Map stays red. The same happens with a no-break space (U+00A0) before
   the `#`, and that line looks just like the one that's refused. A no-break space by itself, as
   after `offices hq north south `, is a fourth office that can't be seen, so hq and north are a
   minority.
2. **A hearing that leaves before its opening is green can stop all numbering** until it's back.
   `offices hq; open east at hq; step; split east; close east at hq; register hq Map; settle` leaves
   Map red, and closing east doesn't help. Without the `step`, Map is exhibit 1. This is like case 4
   above, but README.md's advice to let a notice turn green first speaks only of closings.
3. **A closing that seemed to do nothing can take effect much later.** After `offices hq; close hq at
   hq`, the notice stays red and hq goes on numbering. A later `open east at hq; settle` closes hq for
   good, and after `split east` only the hearing can number entries. The owner has accepted that
   notices wait, but nothing says why one is waiting, and it can't be withdrawn.
4. **A closed office can hold up the open ones.** `offices hq a b; close b at hq; settle; register hq
   Map` leaves Map red however often `step hq a` follows, until b is stepped or split off. The ticket
   for closings asked for this.
5. **Very long inquiries can be slow,** though none of a likely size was.
   - Start with `offices hq a b`, and repeat `open H at hq; register H Doc; settle; close H at hq;
     step; split H; settle` with a new name for H each time. 2,000 hearings take 111 s. With `settle`
     for the `step`, so that each closing is green before its hearing leaves, they take 5 s and print
     about as much. With 500 hearings, the slow form takes under 2 s.
   - 365 hearings of 100 entries each take 80 s and 5.6 GB if they stay connected after closing, and
     2 s and 1.9 GB if they're split off.
6. **Unicode's line separator (U+2028) doesn't end a line, and isn't refused** as a lone carriage
   return is. In an editor that breaks the line there, a command that follows a comment is silently
   skipped, and `register hq Knife`, U+2028, `settle` gets `settle` into its title for good.
