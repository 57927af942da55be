// An entry's color at one office, and the only code that changes it.
import ./entry { Entry }
import ./exhibits { exhibits_in, is_numbered }
import ./proofs/changes { adds_no_yellow, adds_true_yellow, stays_exact }
import ./proofs/numbering
import ./proofs/sequence

// A green entry has its exhibit number, unless it's a notice.
pub type Color = red | yellow | green(Int?)

// `from` is none if the office has only now heard of the entry.
pub data Change { entry: Entry, from: Color?, to: Color }

pub table progress(color: Color?) -> Int {
  none            => 0
  some(:red)      => 1
  some(:yellow)   => 2
  some(:green(_)) => 3
}

// Every change of color goes through here, so each is reported, and none goes backward.
pub fn paint(
  edit colors: Map<Entry, Color>,
  entry: Entry,
  color: Color,
  edit changes: List<Change>,
) {
  claim stays_exact(old changes, old colors, changes, colors)
  claim sequence.hears_last(old colors, colors, entry)

  from = colors.get(entry)
  if progress(color) <= progress(from) { return }
  changes.push(Change { entry, from, to: color })
  colors[entry] = color
}

// Paints the entries from position `start` on, and gives each piece of evidence the next number.
pub fn paint_green(
  edit colors: Map<Entry, Color>,
  edit exhibit_count: Size,
  green: [Entry],
  start: Size,
  edit changes: List<Change>,
) {
  proved require green.all_distinct(entry => entry) and start <= green.size
  proved require is_numbered(colors, green[..start])
    and exhibit_count == exhibits_in(green[..start])
  proved require every at in 0..start { colors.has(green[at]) }
  proved require every at in start..green.size { colors.get(green[at]) is not some(:green(_)) }

  claim stays_exact(old changes, old colors, changes, colors)
  claim adds_no_yellow(old changes, changes)
  claim sequence.hears_green(old colors, colors, green)
  claim is_numbered(colors, green) and exhibit_count == exhibits_in(green)
  claim every at in start..green.size { colors.get(green[at]) is some(:green(_)) }
  claim every entry: Entry {
    colors.get(entry) == (old colors).get(entry)
      or any at in start..green.size { green[at] == entry }
  }

  for at in start..green.size {
    invariant stays_exact(old changes, old colors, changes, colors)
    invariant adds_no_yellow(old changes, changes)
    invariant sequence.hears_green(old colors, colors, green)
    invariant is_numbered(colors, green[..at]) and exhibit_count == exhibits_in(green[..at])
    invariant every done in start..at { colors.get(green[done]) is some(:green(_)) }
    invariant every entry: Entry {
      colors.get(entry) == (old colors).get(entry) or any done in start..at { green[done] == entry }
    }

    entry = green[at]
    if entry.is_evidence() { exhibit_count += 1 }
    number: Int? = if entry.is_evidence() { exhibit_count } else { none }
    spec before = colors
    paint(edit colors, entry, :green(number), edit changes)
    proof numbering.numbers_one_more(before, colors, green, at)
  }
}

// Paints what's red or yellow in `theirs`.
pub fn paint_pending(
  edit colors: Map<Entry, Color>,
  theirs: Map<Entry, Color>,
  edit changes: List<Change>,
) {
  proved require every entry, color in theirs { color is not :green(_) or colors.has(entry) }
  claim sequence.hears_theirs(old colors, colors, theirs)
  claim stays_exact(old changes, old colors, changes, colors)
  claim adds_true_yellow(old changes, changes, colors)
  claim every entry: Entry {
    colors.get(entry) == with_pending((old colors).get(entry), theirs.get(entry))
  }

  for entry, color in theirs {
    invariant sequence.hears_theirs(old colors, colors, theirs)
    invariant every other: Entry {
      painted = if _rest.has(other) { none } else { theirs.get(other) }
      colors.get(other) == with_pending((old colors).get(other), painted)
    }

    if color is not :green(_) { paint(edit colors, entry, color, edit changes) }
  }
}

spec fn with_pending(ours: Color?, theirs: Color?) -> Color? {
  if theirs is not some(:green(_)) and progress(theirs) > progress(ours) { theirs } else { ours }
}
