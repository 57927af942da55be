# exhibits

An inquiry's staff register evidence at headquarters and at traveling hearings, and each piece needs
an exhibit number that never changes. The offices can't always reach each other, but they must never
give out the same number twice. This program has the rules that each office follows, and a simulated
network to try them on. You give it a script that registers evidence and cuts or restores
connections, and it prints what happens to each entry at each office.

## A first run
This script is examples/first.txt:

    # North is cut off, and its letter has to wait until it's back.
    offices hq north south
    split north
    register north Letter
    register hq Map
    settle
    join
    settle

Build the program, and run the script:

    stet build
    tmp/main examples/first.txt

The program repeats each command after `>`. Below it, each line gives an office, a change of color
and an entry. An entry is named by the office that registered it and a count, as in `north/1`. A
command that changes connections first prints a line of groups, which says who can reach whom.

    > offices hq north south
    > split north
      majority: hq south | minority: north
    > register north Letter
      north     new -> red     north/1 Letter
    > register hq Map
      hq        new -> red     hq/1 Map
    > settle
      south     new -> red     hq/1 Map
      hq        red -> green   exhibit 1: hq/1 Map
      south     red -> green   exhibit 1: hq/1 Map
    > join
      majority: hq north south
    > settle
      hq        new -> red     north/1 Letter
      north     new -> green   exhibit 1: hq/1 Map
      south     new -> red     north/1 Letter
      hq        red -> green   exhibit 2: north/1 Letter
      north     red -> green   exhibit 2: north/1 Letter
      south     red -> green   exhibit 2: north/1 Letter

The letter was registered first, but north was alone, so it stayed red. The other two offices were a
majority, and made the map exhibit 1. Once north was back, it learned that number, and its letter
became exhibit 2.

If you name no script, the program reads standard input. `tmp/main --random 7 --entries 20` makes up
a script for five offices from the seed 7, and runs it. The program exits with 1 at a mistake in the
script, and with 2 for a wrong option or an unreadable file. If it can't write its output, it exits
with 101, or with 141 for a closed pipe.

## The words used here
- An **entry** is a piece of evidence or a notice. Any office accepts an entry at any time.
- A **notice** is an entry that says that an office opens or closes. The **open** offices are those
  that the script began with or that a notice has opened, less those that a notice has closed.
- A **group** is some offices that can reach each other. It's a **majority** if it has more than
  half of the open offices, and otherwise a **minority**. So an even split numbers nothing.
- A group's **leader** is its member that comes first in the list of offices. An office that's
  opened later goes at the end of that list.
- A **place** is an entry's position in the one order that all the offices come to share. A
  majority's leader proposes each place, which is final once every member has stored it. An entry
  with no place is **waiting**.
- An entry is **red** at first, **yellow** if a majority was interrupted while ordering it, and
  **green** once its place is final. A color is one office's view, so an entry can be green at one
  office and yellow at another.
- An **exhibit** is green evidence. The exhibits are numbered in the order of their places. A notice
  gets a place but no number.

## Scripts
A script has one command on each line. Blank lines and lines that begin with `#` are skipped.

| Line | What it does |
|-|-|
| `offices NAME...` | Names the offices, which start connected. This comes first. |
| `register OFFICE TITLE` | Registers an entry there. |
| `urgent OFFICE TITLE` | Registers an urgent entry there, which goes ahead of others that wait. |
| `open NAME at OFFICE` | Makes a new office in that one's group, which registers a notice of it. |
| `close NAME at OFFICE` | Registers a notice there that NAME closes. No connection changes. |
| `split OFFICE...` | Makes these offices a group, cut off from the rest. |
| `join [OFFICE...]` | Reconnects these offices' groups, or all of them. |
| `step [OFFICE...]` | Lets these offices, or all, read the messages that are waiting for them. |
| `settle` | Steps until no message is left. |
| `show` | Prints each office's entries, and the open offices if it has a green notice. |

Messages move only on `step` and `settle`, so a `split` that comes sooner interrupts them. A new
majority places yellow entries before red ones. Here, a's yellow map is numbered ahead of c's red
letter, which was registered first:

    > offices a b c
    > split c
      majority: a b | minority: c
    > settle
    > register c Letter
      c     new -> red     c/1 Letter
    > register a Map
      a     new -> red     a/1 Map
    > split a c
      majority: a c | minority: b
      a     red -> yellow  a/1 Map
    > settle
      a     new -> red     c/1 Letter
      c     new -> yellow  a/1 Map
      a  yellow -> green   exhibit 1: a/1 Map
      a     red -> green   exhibit 2: c/1 Letter
      c  yellow -> green   exhibit 1: a/1 Map
      c     red -> green   exhibit 2: c/1 Letter

A place isn't final until it's green. If a majority is interrupted and the next one doesn't hear of
a place, that place is **overruled**. The entry waits again, by the color that it has by then. So an
urgent entry can pass one that used to have a place, and a red entry can turn yellow and pass one
that was yellow before it.

## Urgent entries
When a majority gives places to the entries that are waiting, urgent ones go ahead of ordinary
entries and notices. An urgent entry travels no faster, and it never passes:
- an entry that already has a place. In a majority that's already ordering, it takes the next. A
  place that a later majority has overruled is no place, so it may pass an entry that had one.
- a yellow entry, if it's red itself.
- its own office's earlier entries. It takes those to the front with it.

Of the urgent entries that are waiting in one color, the next to go is the one with the fewest
ordinary entries of its own office and color still waiting ahead of it. Notices don't count. A tie
goes to the one that the leader heard of first, and once it has gone, the rest are counted afresh.
The entries that nothing urgent takes along come last, in the order that the leader heard of them.
`show` lists an office's waiting entries in the same way, by when that office heard of them.

Like any other entry, an urgent one does pass a notice that has to wait (see below). This is
examples/urgent.txt:

    > offices hq north
    > split north
      minority: hq | minority: north
    > register hq Receipt
      hq        new -> red     hq/1 Receipt
    > register north Map
      north     new -> red     north/1 Map
    > urgent north Confession
      north     new -> red     urgent north/2 Confession
    > join
      majority: hq north
    > settle
      hq        new -> red     north/1 Map
      hq        new -> red     urgent north/2 Confession
      north     new -> red     hq/1 Receipt
      hq        red -> green   exhibit 1: north/1 Map
      hq        red -> green   exhibit 2: urgent north/2 Confession
      hq        red -> green   exhibit 3: hq/1 Receipt
      north     red -> green   exhibit 1: north/1 Map
      north     red -> green   exhibit 2: urgent north/2 Confession
      north     red -> green   exhibit 3: hq/1 Receipt

## Opening and closing hearings
`open` and `close` each register a notice, which has no effect until it has a place. Closing is for
good. An office that isn't open doesn't count toward a majority, but it still registers entries, and
works like any other member of its group. It can lead the group, or hold it up. This is
examples/visit.txt:

    > offices hq
    > open east at hq
      majority: hq east
      hq       new -> red     notice hq/1: open east
    > register east Letter
      east     new -> red     east/1 Letter
    > settle
      hq       new -> red     east/1 Letter
      east     new -> red     notice hq/1: open east
      hq       red -> green   notice hq/1: open east
      hq       red -> green   exhibit 1: east/1 Letter
      east     red -> green   notice hq/1: open east
      east     red -> green   exhibit 1: east/1 Letter
    > close east at east
      east     new -> red     notice east/2: close east
    > settle
      hq       new -> red     notice east/2: close east
      hq       red -> green   notice east/2: close east
      east     red -> green   notice east/2: close east
    > split east
      majority: hq | minority: east
    > register hq Map
      hq       new -> red     hq/2 Map
      hq       red -> green   exhibit 2: hq/2 Map
    > show
      majority: hq | minority: east
      hq:
        green   notice hq/1: open east
        green   exhibit 1: east/1 Letter
        green   notice east/2: close east
        green   exhibit 2: hq/2 Map
        open: hq
      east:
        green   notice hq/1: open east
        green   exhibit 1: east/1 Letter
        green   notice east/2: close east
        open: hq

**Let a hearing's opening turn green before it leaves, and its closing too.** Otherwise all
numbering can stop until it's back. A group goes by its members' green notices, and by the longest
copy that any of them holds of the latest majority's order. It has to have more than half of the
open offices after those green notices, and after each further notice in that order.

A majority doesn't place a notice after which it would have half of the open offices or fewer, so
the last open office can't close. That notice keeps its color and waits while later entries go
ahead, until another notice or a new group allows it. **A closing that's waiting can't be withdrawn,
and may take effect much later.** After `offices hq` and `close hq at hq`, hq goes on numbering, but
closes for good as soon as another office opens.

## Names, comments and line ends
A comment needs a line of its own, so an office's name can't begin with `#`. `room#4` is a good
name, and a `#` in a title is part of it.

Lines end with LF or CRLF. It's a mistake for anything but white space to follow a carriage return
within a line, even in a comment. So is U+0085, U+2028 or U+2029 anywhere, since an editor may show
those as line ends.

Other control characters, which here include direction marks, are printed as U+FFFD. A title may
have them, but an office's name can't. Nor can a name have a blank character: U+00A0, U+1680, U+2000
to U+200B, U+202F, U+205F, U+2060, U+3000 or U+FEFF. Titles and comments may have those, and a
script may begin with a byte order mark.

The checks on names go no further. Other look-alikes are good names, such as a Latin `a` and a
Cyrillic `а`, or a name with an invisible character that isn't in that list. So is `c#`, which means
that `offices a b c# three offices` makes five offices.

## Limits
- Offices don't crash, and nothing is saved.
- Offices exchange whole histories, so a change of connections takes longer as the inquiry grows. It
  takes about 20 ms at 100,000 entries and five offices. An `open` costs what a `join` does.
- `--random` changes the connections after every entry or two, so its time grows with the square of
  `--entries`. It takes about 5 s for 12,000.
- Each office keeps a list of its group's members, so memory grows with the square of the offices.
  It's about 1 GB for 4,000.
- One `settle` holds all its changes in memory. That's 500 MB for a backlog of 20,000 entries at 43
  offices.
- **Closed hearings that stay connected slow every `open`.** 365 hearings of 100 entries take about
  85 s and 5 GB, or 4 s and 2 GB if each is split off.
- 2,000 hearings of one entry that come and go take about 3 s and 2 GB, whether or not their
  closings are green when they leave.

## What's proved
`stet prove` checks each rule in this section for every input. No proof says anything of a run that
panics or runs out of memory.

### On any network
These rules hold for any number of offices, even if messages are lost, repeated or reordered, and
even if offices hear of a change of connections late or never. The network has to give each new
group a higher number and make up no messages, and the simulated one is proved to do both.
- Every office's green list, of exhibits and notices, is a prefix of the longest one. Its exhibits
  run 1, 2, 3 in that order, with no gap, and its notices have no number.
- An office accepts every entry that's registered with it, whether or not it's open. It never
  renumbers an exhibit, gives an entry two numbers, forgets an entry or turns a color back.
- Every entry at any office was registered by the office that it names, with that count and that
  title or notice. It's urgent at every office that knows of it, or at none.
- Any two majorities share an office, where each goes by what its members know between them. Until a
  member leaves it, a group stays a majority or stays a minority.
- An office orders entries only if, by the notices that it holds, its group is a majority. Any other
  office learns only green entries that some office already had.
- An entry that's red wherever it's known, as a minority's own entries are, stays red in a minority.
- An office that leaves a majority turns yellow the red entries that it had in that majority's
  order. Otherwise it turns an entry yellow, or reports that it has, only on another office's word.
  Every yellow entry goes back to such an interruption.
- A new majority gives a place to every entry that its members reported, except a notice that has to
  wait.
- It puts evidence that was yellow at any member ahead of entries that were red or unknown at all of
  them.
- A majority's leader only adds places at the end of its order, so urgency moves none of them.
- When a new majority's leader places the waiting entries of one color, it follows the order under
  "Urgent entries", and counts afresh after each place. An urgent entry with none of its own
  office's ordinary entries ahead of it goes before every ordinary entry. Any urgent entry goes
  before other offices' entries that nothing urgent takes along. If none is urgent, they wait in the
  order that the leader heard of them. This is proved of that one step, and only tested of a whole
  run.

### On the simulated network
Here a group's messages arrive in order, and only a change of connections loses any. These rules
hold for any number of offices and any commands.
- Two separated groups are never both majorities, and no command changes whether a group is one
  without making it a new group. An office orders entries only in a group that's a majority. That
  the line of groups prints this answer is only tested.
- `settle` ends. The members of each group then agree on every entry's color and number, so a
  minority has learned all its members' exhibits. In a majority, every entry that any member knows
  of is green at all of them, even a closed office's. The only exception is a notice after which the
  group would have half of the open offices or fewer.
- Each office's evidence is numbered in the order that it was registered, and none is passed over by
  that office's later evidence, even if it's urgent, or by its later notices.
- The changes that a command reports lead from each entry's old color at each office to its new one,
  with the right number. Each begins where the last ended and goes to a later color, so none is
  repeated or undone. Each change becomes one line, whose wording is only tested.
- `open` and `close` register just their notice, at the office after `at`. `urgent` registers just
  one urgent entry, and no other command makes one.
- `split`, `join` and `open` put the offices that they name in the groups that the table of commands
  says. Groups that have none of those offices keep their members, and no other command changes a
  group.
- No message is kept for a group that its reader has left.

Those proofs begin at a parsed command, and end at the changes that are handed over to be worded.

### In the text that's read and printed
- No line of a transcript has a control character, whatever the script holds.
- No two offices' names are the same text once control characters are replaced for printing. That a
  line shows the right office's name is only tested.
- A word that begins with `#` is never taken for an office, or for any part of a command except a
  title.
- The first offices are just the names on the first `offices` line, in order. Those names are
  refused just if there are none, or if one is repeated, begins with `#` or has a control or blank
  character. The new name in `open` is refused just if it's taken, begins with `#` or has such a
  character. Which characters count as blank is only tested.
- A line is refused if it isn't UTF-8, if more than white space follows a carriage return in it, or
  if it has a line separator. Any other line gets as far as being cut into words. That the
  separators are U+0085, U+2028 and U+2029 is only tested.

## What's only tested
`stet test --scripts` tries these on examples and on random inputs, but nothing proves them.
- The changes are worded rightly, with the `urgent` mark, and are printed, and `show` prints the
  right lists. A test reads random transcripts back, and checks that the printed changes add up to
  `show`'s lists after each command, and that its `open:` lines follow from the green notices.
- A notice comes before its office's later entries, and a yellow notice before red entries, unless
  it has had to wait. What's proved is the step that a leader takes: each place goes to the first of
  its waiting entries that may have it.
- An urgent entry travels no faster than an ordinary one.
- The lines show just the colors that an entry passed through within one command, as when a `settle`
  takes it from new through yellow to green.
- Scripts and options are read rightly. That covers cutting the input into lines and words, which
  command, offices and title a line names, which mistake is reported, and stopping there.
- A `step` delivers just the messages that were waiting, and a group's first member leads.
- A `split` or a `join` doesn't interrupt a group whose members it leaves alone.
- `--random` makes up a good script, and the same one for the same seed.
- Hearings that leave early don't slow an inquiry down. The compiler checks only that judging
  whether a group is a majority allocates nothing.

Two things are checked as the program runs: that a group has members, and that an office that's
named exists. The parser is tested to refuse a script with either mistake first.

## How it works
When connections change, each member of a new group sends its history to the group's leader, which
sends back the merged one. A majority then proposes an order, and a place is final once every member
has stored it. Each majority has more than half of the open offices at every place from its green
entries to the end of its order. So it shares an office with the one before it, and hears of that
place.

| To find | Look in |
|-|-|
| the rules that an office follows | src/office.stet |
| an office's lists, and how they're merged and placed | src/history.stet and src/history/ |
| entries, colors and exhibit numbers | src/entry.stet, src/color.stet and src/exhibits.stet |
| the majority rule, and the code that counts open offices | src/majority.stet and src/roll.stet |
| the order of urgency, and the code that sorts by it | src/waiting.stet and src/urgency.stet |
| what holds of all the offices together, on any network | src/cluster.stet |
| the simulated network, and what it adds | src/links.stet and src/network.stet |
| reading scripts, and wording what happens | src/script.stet and src/simulator.stet |
| tests of the whole program | src/tests/ by subject, and test/ for the built program |

src/proofs/ says why it all holds. Start at run.stet for the cluster, at agreement.stet for why
majorities overlap, at traffic.stet for the links, and at carrying.stet for urgency. NOTES.md has
the rules that must always hold, and the finer ones that this page leaves out.
