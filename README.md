# exhibits

Simulates offices that give permanent exhibit numbers to an inquiry's evidence, while their
connections come and go. Any office accepts an entry at any time. The entry is **red** until its
place is final, **yellow** if a majority was interrupted while ordering it, and **green** once it
has its number. The program prints every change of color at every office.

    stet build                          # writes tmp/main
    tmp/main examples/hearing.txt       # runs a script, or standard input if none is named
    tmp/main --random 7 --entries 20    # makes up a script for five offices, and runs it

## Scripts
| Line | What it does |
|-|-|
| `offices NAME...` | Names the offices, which start connected. This comes first. |
| `register OFFICE TITLE` | Registers an entry there. |
| `split OFFICE...` | Makes these offices a group, cut off from the rest. |
| `join [OFFICE...]` | Reconnects these offices' groups, or all of them. |
| `step [OFFICE...]` | Lets these offices, or all, read the messages that are waiting for them. |
| `settle` | Steps until no message is left. |
| `show` | Prints each office's green, yellow and red entries. |

Blank lines and lines that begin with `#` are skipped. Messages move only on `step` and `settle`,
so a `split` that comes sooner interrupts them. The output repeats each command after `>`. Here,
a's yellow entry is numbered ahead of c's red one, which was registered first:

    > offices a b c
    > split c
      majority: a b | minority: c
    > settle
    > register c Letter
      c     new -> red     c/1 Letter
    > register a Map
      a     new -> red     a/1 Map
    > split a c
      majority: a c | minority: b
      a     red -> yellow  a/1 Map
    > settle
      a     new -> red     c/1 Letter
      c     new -> yellow  a/1 Map
      a  yellow -> green   exhibit 1: a/1 Map
      a     red -> green   exhibit 2: c/1 Letter
      c  yellow -> green   exhibit 1: a/1 Map
      c     red -> green   exhibit 2: c/1 Letter

It exits with 1 at a mistake in the script, and with 2 for a wrong option or an unreadable file.

## How it works
When connections change, each member of a new group sends its history to the group's leader, which
sends back the merged one. A majority then proposes an order, and a place is final once every member
has stored it. Any two majorities share an office, so the next one always hears of that place.

src/office.stet has the rules that an office follows, and src/history.stet has its lists.
src/cluster.stet states what holds of all the offices together, and src/proofs/ says why.
src/network.stet is the simulated network.

Offices exchange whole histories, so a change of connections takes longer as the inquiry grows:
about 20 ms at 100,000 entries and five offices. Offices don't crash, and nothing is saved.

## What's proved
These hold for any number of offices, even if messages are lost, repeated or reordered, and even if
offices hear of a change of connections late or never. The network has to give each new group a
higher number and make up no messages, and the simulated one is proved to do both.
- Every office's green list is a prefix of the longest one.
- An office never renumbers an exhibit, gives an entry two numbers, forgets an entry or turns a
  color back.
- An office whose group is a minority gains only exhibits that some office already had.
- A new majority's order has every entry that its members reported, and no entry that's red for its
  leader comes before one that's yellow.

## What's only tested
- That entries do get numbered: once a group's messages run out, its members agree on every color,
  and in a majority all their entries are green.
- That each office's entries are numbered in the order that it registered them. This needs the
  simulated network's ordered links.
- That every change of color is printed once, with the right number.
- Reading scripts, and which groups `split` and `join` make.
