// What one office knows: every entry's color, and the order that majorities have put them in.

// An office's position in the list of all offices.
pub type OfficeId = Size

// A piece of evidence. Each office counts its own entries from 1, so it needs nobody's help to
// make one that's unique.
pub data Entry { origin: OfficeId, serial: Int, title: Text }

// A green entry has its exhibit number.
pub type Color = red | yellow | green(Int)

// `from` is none if the office has only now heard of the entry.
pub data Change { entry: Entry, from: Color?, to: Color }

pub type History {
  // Every known entry, in the order that this office heard of them.
  pub readonly colors: Map<Entry, Color>,

  // The entries that have a place. The first `green_count` places are final. The others are
  // proposals by the majority group whose number is `era`.
  pub readonly order: List<Entry>,
  pub readonly green_count: Size,
  pub readonly era: Size,
}

table progress(color: Color?) -> Int {
  none            => 0
  some(:red)      => 1
  some(:yellow)   => 2
  some(:green(_)) => 3
}

// Every change of color goes through here, so each is reported, and none goes backward.
fn paint(edit colors: Map<Entry, Color>, entry: Entry, color: Color, edit changes: List<Change>) {
  from = colors.get(entry)
  if progress(color) <= progress(from) { return }
  changes.push(Change { entry, from, to: color })
  colors[entry] = color
}

pub fn History.new() -> History { History { colors: Map(), order: [], green_count: 0, era: 0 } }

// The exhibits, from number 1.
pub fn History.green(self) -> [Entry] { @order[..@green_count] }

// Adds the entry as red, unless it's known already.
pub fn History.learn(edit self, entry: Entry, edit changes: List<Change>) {
  paint(edit @colors, entry, :red, edit changes)
}

// Gives the entry the next place. It stays red until that's final or the group is interrupted.
pub fn History.place(edit self, entry: Entry, edit changes: List<Change>) {
  @learn(entry, edit changes)
  @order.push(entry)
}

// Makes the first `count` places final.
pub fn History.finalize(edit self, count: Size, edit changes: List<Change>) {
  while @green_count < count {
    paint(edit @colors, @order[@green_count], :green(@green_count + 1), edit changes)
    @green_count += 1
  }
}

// The office has left its group, and can't tell which of the proposed places became final.
pub fn History.interrupt(edit self, edit changes: List<Change>) {
  for entry in @order[@green_count..] { paint(edit @colors, entry, :yellow, edit changes) }
}

// A later majority began from all that an earlier one could have made final, so its order wins.
// Within one majority the order only grows, so the longer one wins.
fn History.is_ahead_of(self, other: History) -> Bool {
  @era > other.era or (@era == other.era and @order.size > other.order.size)
}

// Adds all that another office knows. An entry whose proposed place is overruled keeps its color,
// and waits for a new place.
pub fn History.merge(edit self, other: History, edit changes: List<Change>) {
  if other.is_ahead_of(self) {
    @order.truncate(@green_count)
    @order.extend(other.order[@green_count..])
    @era = other.era
  }

  @finalize(other.green_count, edit changes)
  for entry, color in other.colors {
    if color is not :green(_) { paint(edit @colors, entry, color, edit changes) }
  }
}

// The entries of one color that have no place, in the order that this office heard of them.
fn History.unplaced(self, wanted: Color) -> List<Entry> {
  proposed = Set.of(@order[@green_count..])
  var found = List<Entry>()
  for entry, color in @colors {
    if color == wanted and not proposed.has(entry) { found.push(entry) }
  }

  found
}

// The entries that have no place, in the order that a new majority would give them one.
pub fn History.waiting(self) -> List<Entry> { @unplaced(:yellow) + @unplaced(:red) }

// Proposes a new majority's order. The last majority's places are kept, since any of them may be
// final at an office that's out of reach. The other yellow entries follow, and then the red ones.
pub fn History.begin_era(edit self, era: Size) {
  @order.append(@waiting())
  @era = era
}
