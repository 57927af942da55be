// What one office knows: every entry's color, and the order that majorities have put them in.

// An office's position in the list of all offices.
pub type OfficeId = Size

// A piece of evidence. Each office counts its own entries from 1, so it needs nobody's help to
// make one that's unique.
pub data Entry { origin: OfficeId, serial: Int, title: Text }

// A green entry has its exhibit number.
pub type Color = red | yellow | green(Int)

// `from` is none if the office has only now heard of the entry.
pub data Change { entry: Entry, from: Color?, to: Color }

pub type History {
  // Every known entry, in the order that this office heard of them.
  pub readonly colors: Map<Entry, Color>,

  // The entries that have a place. The first `green_count` places are final. The others are
  // proposals by the majority group whose number is `era`.
  pub readonly order: List<Entry>,
  pub readonly green_count: Size,
  pub readonly era: Size,
}

table progress(color: Color?) -> Int {
  none            => 0
  some(:red)      => 1
  some(:yellow)   => 2
  some(:green(_)) => 3
}

// Every change of color goes through here, so each is reported, and none goes backward.
fn paint(edit colors: Map<Entry, Color>, entry: Entry, color: Color, edit changes: List<Change>) {
  from = colors.get(entry)
  if progress(color) <= progress(from) { return }
  changes.push(Change { entry, from, to: color })
  colors[entry] = color
}

pub fn History.new() -> History { History { colors: Map(), order: [], green_count: 0, era: 0 } }

// The exhibits, from number 1.
pub fn History.green(self) -> [Entry] { @order[..@green_count] }

// Adds the entry as red, unless it's known already.
pub fn History.learn(edit self, entry: Entry, edit changes: List<Change>) {
  paint(edit @colors, entry, :red, edit changes)
}

// Gives the entry the next place. It stays red until that's final or the group is interrupted.
pub fn History.place(edit self, entry: Entry, edit changes: List<Change>) {
  @learn(entry, edit changes)
  @order.push(entry)
}

// Makes the first `count` places final.
pub fn History.finalize(edit self, count: Size, edit changes: List<Change>) {
  while @green_count < count {
    paint(edit @colors, @order[@green_count], :green(@green_count + 1), edit changes)
    @green_count += 1
  }
}

// The office has left its group, and can't tell which of the proposed places became final.
pub fn History.interrupt(edit self, edit changes: List<Change>) {
  for entry in @order[@green_count..] { paint(edit @colors, entry, :yellow, edit changes) }
}
