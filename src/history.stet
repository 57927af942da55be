// What one office knows: every entry's color, and the order that majorities have put them in.
part history/merging, history/placing

import ./color { Change, Color, paint, paint_green, paint_pending, progress }
import ./entry { Entry, precedes }
import ./exhibits { exhibits_in, is_numbered }
import ./majority { keeps_majority, may_follow, notices_in }
import ./office_id { OfficeId }
import ./proofs/carrying { are_as_heard, are_in_turn, are_unplaced }
import ./proofs/changes { adds_no_yellow, adds_true_yellow, stays_exact }
import ./proofs/placing
import ./proofs/sequence
import ./roll { Roll }
import ./urgency { urgent_first }
import ./waiting { is_next, puts_letters_behind, puts_urgent_first }

pub type History {
  // Every known entry, in the order that this office heard of them.
  pub readonly colors: Map<Entry, Color>,

  // The entries that have a place. The first `green_count` places are final. The others are
  // proposals by the majority group whose number is `era`.
  pub readonly order: List<Entry>,
  pub readonly green_count: Size,
  pub readonly era: Size,

  // The notices that have a place, and how many of the final places are exhibits.
  pub readonly roll: Roll,
  pub readonly exhibit_count: Size,
}
  claim @green_count <= @order.size
  claim every entry in @order { @colors.has(entry) }

  // No entry has two places.
  claim @order.all_distinct(entry => entry)

  // An entry is green just when its place is final.
  claim every at in 0..@green_count { @colors.get(@order[at]) is some(:green(_)) }
  claim every entry, color in @colors { color is not :green(_) or @green().has(entry) }

  // **Numbers.** The exhibits run 1, 2, 3 in the order of their places, and a notice has no number.
  claim is_numbered(@colors, @green())

  claim @roll.notices == notices_in(@order) and @exhibit_count == exhibits_in(@green())

pub fn History.new(founder_count: Size) -> History {
  roll = Roll(founder_count)
  History { colors: Map(), order: [], green_count: 0, era: 0, roll, exhibit_count: 0 }
}

// The exhibits and the green notices.
pub fn History.green(self) -> [Entry] { @order[..@green_count] }

pub fn History.green_notice_count(self) -> Size {
  claim result == notices_in(@green()).size

  @green_count - @exhibit_count
}

// Whether a group that knows just this is a majority. It needs more than half of the offices that
// are open by the green notices, and after each further notice in the order.
pub fn History.is_majority(self, members: Set<OfficeId>) -> Bool {
  claim result == @gives_majority(members)

  proof placing.notices_decide(members, @roll.founder_count, @order, @green_count)
  @roll.is_majority_from(members, @green_notice_count())
}

// Adds the entry as red, unless it's known already.
pub fn History.learn(edit self, entry: Entry, edit changes: List<Change>) {
  claim @keeps(old self) and @colors.has(entry)
  claim stays_exact(old changes, old @colors, changes, @colors)
  claim sequence.adds_behind(old self, self, entry, (old @colors).keys())

  paint(edit @colors, entry, :red, edit changes)
}

// Gives the entry the next place. It stays red until that's final or the group is interrupted.
pub fn History.place(edit self, entry: Entry, edit changes: List<Change>) {
  proved require not @order.has(entry)
  claim @keeps(old self) and @order == old @order + [entry]
  claim stays_exact(old changes, old @colors, changes, @colors)
  claim sequence.adds_behind(old self, self, entry, old @order)

  @learn(entry, edit changes)
  @append(entry)
}

// Returns true if the entry is a notice that repeats no earlier one. Nothing else can change which
// entries may be placed.
fn History.append(edit self, entry: Entry) -> ignorable Bool {
  proved require @colors.has(entry) and not @order.has(entry)
  claim @has_added_places(old self) and @order == old @order + [entry]
  claim result == (entry.notice() is some(notice) and not (old @roll).notices.has(notice))

  @order.push(entry)
  notice = entry.notice() else return false
  @roll.add(notice)
}

// Makes the first `count` places final.
pub fn History.finalize(edit self, count: Size, edit changes: List<Change>) {
  proved require count <= @order.size
  claim @keeps(old self) and @green_count == max(old @green_count, count)
  claim stays_exact(old changes, old @colors, changes, @colors)
  claim adds_no_yellow(old changes, changes)
  claim every entry: Entry {
    if @green().has(entry) {
      @colors.get(entry) is some(:green(_))
    } else {
      @colors.get(entry) == (old @colors).get(entry)
    }
  }

  claim if (old self).places_yellow_first() { @places_yellow_first() }
  claim sequence.stays_ahead(old self, self)

  if count <= @green_count { return }
  paint_green(edit @colors, edit @exhibit_count, @order[..count], @green_count, edit changes)
  @green_count = count
}

// The office has left its group, and can't tell which of the proposed places became final.
pub fn History.interrupt(edit self, edit changes: List<Change>) {
  claim @keeps(old self) and @is_interrupted() and sequence.stays_ahead(old self, self)
  claim stays_exact(old changes, old @colors, changes, @colors)
  claim adds_true_yellow(old changes, changes, @colors)

  // Only an entry that was being ordered turns yellow.
  claim every entry: Entry {
    color = (old @colors).get(entry)
    @colors.get(entry) == if @order.has(entry) and color == :red { :yellow } else { color }
  }

  for at in @green_count..@order.size {
    invariant stays_exact(old changes, old @colors, changes, @colors)
    invariant adds_true_yellow(old changes, changes, @colors)
    invariant @colors.keys() == (old @colors).keys()
    invariant every done in 0..at { progress(@colors.get(@order[done])) >= progress(:yellow) }
    invariant every entry: Entry {
      @colors.get(entry) == (old @colors).get(entry)
        or (@order.has(entry)
          and (old @colors).get(entry) == :red
          and @colors.get(entry) == :yellow)
    }

    paint(edit @colors, @order[at], :yellow, edit changes)
  }
}

// No exhibit has been renumbered, no entry has been forgotten, and no color has gone backward. Nor
// has the order gone back to an earlier one.
pub spec fn History.keeps(self, earlier: History) -> Bool {
  earlier.green().is_prefix_of(@green())
    and not earlier.is_ahead_of(self)
    and @roll.founder_count == earlier.roll.founder_count
    and every entry, color in earlier.colors { progress(color) <= progress(@colors.get(entry)) }
}

// No red entry has a place.
pub spec fn History.is_interrupted(self) -> Bool {
  every entry in @order { progress(@colors.get(entry)) >= progress(:yellow) }
}

// If `second` is green, then so is `first`, with an earlier place. Of two exhibits, `first` has the
// lower number.
pub spec fn History.numbers_before(self, first: Entry, second: Entry) -> Bool {
  precedes(@green(), first, second)
    and if first.is_evidence() and @colors.get(second) is some(:green(some(higher))) {
      @colors.get(first) is some(:green(some(lower))) and lower < higher
    } else {
      true
    }
}

// A group that knows just this is a majority.
pub spec fn History.gives_majority(self, members: Set<OfficeId>) -> Bool {
  keeps_majority(members, @roll.founder_count, @order, @green_count)
}
