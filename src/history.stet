// What one office knows: every entry's color, and the order that majorities have put them in.
import ./color { Change, Color, paint, paint_green, paint_pending, progress }
import ./entry { Entry, precedes }
import ./exhibits { exhibits_in, is_numbered }
import ./majority { keeps_majority, may_follow, notices_in }
import ./office_id { OfficeId }
import ./proofs/changes { adds_no_yellow, adds_true_yellow, stays_exact }
import ./proofs/hurrying { are_as_heard, are_in_turn, are_unplaced }
import ./proofs/placing
import ./proofs/sequence
import ./roll { Roll }
import ./urgency { urgent_first }
import ./waiting { is_next, puts_letters_behind, puts_urgent_first }

pub type History {
  // Every known entry, in the order that this office heard of them.
  pub readonly colors: Map<Entry, Color>,

  // The entries that have a place. The first `green_count` places are final. The others are
  // proposals by the majority group whose number is `era`.
  pub readonly order: List<Entry>,
  pub readonly green_count: Size,
  pub readonly era: Size,

  // The notices that have a place, and how many of the final places are exhibits.
  pub readonly roll: Roll,
  pub readonly exhibit_count: Size,
}
  claim @green_count <= @order.size
  claim every entry in @order { @colors.has(entry) }

  // No entry has two places.
  claim @order.all_distinct(entry => entry)

  // An entry is green just when its place is final.
  claim every at in 0..@green_count { @colors.get(@order[at]) is some(:green(_)) }
  claim every entry, color in @colors { color is not :green(_) or @green().has(entry) }

  // **Numbers.** The exhibits run 1, 2, 3 in the order of their places, and a notice has no number.
  claim is_numbered(@colors, @green())

  claim @roll.notices == notices_in(@order) and @exhibit_count == exhibits_in(@green())

// No exhibit has been renumbered, no entry has been forgotten, and no color has gone backward. Nor
// has the order gone back to an earlier one.
pub spec fn History.keeps(self, earlier: History) -> Bool {
  earlier.green().is_prefix_of(@green())
    and not earlier.is_ahead_of(self)
    and @roll.founder_count == earlier.roll.founder_count
    and every entry, color in earlier.colors { progress(color) <= progress(@colors.get(entry)) }
}

// No red entry has a place.
pub spec fn History.is_interrupted(self) -> Bool {
  every entry in @order { progress(@colors.get(entry)) >= progress(:yellow) }
}

// If `second` is green, then so is `first`, with an earlier place. Of two exhibits, `first` has the
// lower number.
pub spec fn History.numbers_before(self, first: Entry, second: Entry) -> Bool {
  precedes(@green(), first, second)
    and if first.is_evidence() and @colors.get(second) is some(:green(some(higher))) {
      @colors.get(first) is some(:green(some(lower))) and lower < higher
    } else {
      true
    }
}

// A group that knows just this is a majority.
pub spec fn History.gives_majority(self, members: Set<OfficeId>) -> Bool {
  keeps_majority(members, @roll.founder_count, @order, @green_count)
}

// Every known entry has a place, except a notice that has to wait.
pub spec fn History.has_placed_all(self, members: Set<OfficeId>) -> Bool {
  every entry, _ in @colors {
    @order.has(entry) or not may_follow(members, @roll.founder_count, @order, entry)
  }
}

// No red entry comes before yellow evidence.
pub spec fn History.places_yellow_first(self) -> Bool {
  every later, entry in @order {
    every earlier in 0..later {
      not (@colors.get(@order[earlier]) == :red
        and @colors.get(entry) == :yellow
        and entry.is_evidence())
    }
  }
}

// Each place from `start` on went to the first waiting entry that was allowed it.
pub spec fn History.places_in_turn(self, members: Set<OfficeId>, start: Size) -> Bool {
  opaque
  every at in start..@order.size {
    is_next(@colors, members, @roll.founder_count, @order[..at], @order[at])
  }
}

// The order may have grown, and nothing else has changed.
pub spec fn History.has_added_places(self, earlier: History) -> Bool {
  earlier.order.is_prefix_of(@order)
    and identical(@colors, earlier.colors)
    and @green_count == earlier.green_count
    and @era == earlier.era
    and @roll.founder_count == earlier.roll.founder_count
}

// The order that would win a merge begins with both green lists.
pub spec fn History.agrees_with(self, other: History) -> Bool {
  @roll.founder_count == other.roll.founder_count
    and if other.is_ahead_of(self) {
      @green().is_prefix_of(other.order)
    } else {
      other.green().is_prefix_of(@order)
    }
}

pub fn History.new(founder_count: Size) -> History {
  roll = Roll(founder_count)
  History { colors: Map(), order: [], green_count: 0, era: 0, roll, exhibit_count: 0 }
}

// The exhibits and the green notices.
pub fn History.green(self) -> [Entry] { @order[..@green_count] }

pub fn History.green_notice_count(self) -> Size {
  claim result == notices_in(@green()).size

  @green_count - @exhibit_count
}

// Whether a group that knows just this is a majority. It needs more than half of the offices that
// are open by the green notices, and after each further notice in the order.
pub fn History.is_majority(self, members: Set<OfficeId>) -> Bool {
  claim result == @gives_majority(members)

  proof placing.notices_decide(members, @roll.founder_count, @order, @green_count)
  @roll.is_majority_from(members, @green_notice_count())
}

// Adds the entry as red, unless it's known already.
pub fn History.learn(edit self, entry: Entry, edit changes: List<Change>) {
  claim @keeps(old self) and @colors.has(entry)
  claim stays_exact(old changes, old @colors, changes, @colors)
  claim sequence.adds_behind(old self, self, entry, (old @colors).keys())

  paint(edit @colors, entry, :red, edit changes)
}

// Gives the entry the next place. It stays red until that's final or the group is interrupted.
pub fn History.place(edit self, entry: Entry, edit changes: List<Change>) {
  proved require not @order.has(entry)
  claim @keeps(old self) and @order == old @order + [entry]
  claim stays_exact(old changes, old @colors, changes, @colors)
  claim sequence.adds_behind(old self, self, entry, old @order)

  @learn(entry, edit changes)
  @append(entry)
}

// Returns true if the entry is a notice that repeats no earlier one. Nothing else can change which
// entries may be placed.
fn History.append(edit self, entry: Entry) -> ignorable Bool {
  proved require @colors.has(entry) and not @order.has(entry)
  claim @has_added_places(old self) and @order == old @order + [entry]
  claim result == (entry.notice() is some(notice) and not (old @roll).notices.has(notice))

  @order.push(entry)
  notice = entry.notice() else return false
  @roll.add(notice)
}

// Makes the first `count` places final.
pub fn History.finalize(edit self, count: Size, edit changes: List<Change>) {
  proved require count <= @order.size
  claim @keeps(old self) and @green_count == max(old @green_count, count)
  claim stays_exact(old changes, old @colors, changes, @colors)
  claim adds_no_yellow(old changes, changes)
  claim every entry: Entry {
    if @green().has(entry) {
      @colors.get(entry) is some(:green(_))
    } else {
      @colors.get(entry) == (old @colors).get(entry)
    }
  }

  claim if (old self).places_yellow_first() { @places_yellow_first() }
  claim sequence.stays_ahead(old self, self)

  if count <= @green_count { return }
  paint_green(edit @colors, edit @exhibit_count, @order[..count], @green_count, edit changes)
  @green_count = count
}

// The office has left its group, and can't tell which of the proposed places became final.
pub fn History.interrupt(edit self, edit changes: List<Change>) {
  claim @keeps(old self) and @is_interrupted() and sequence.stays_ahead(old self, self)
  claim stays_exact(old changes, old @colors, changes, @colors)
  claim adds_true_yellow(old changes, changes, @colors)

  // Only an entry that was being ordered turns yellow.
  claim every entry: Entry {
    color = (old @colors).get(entry)
    @colors.get(entry) == if @order.has(entry) and color == :red { :yellow } else { color }
  }

  for at in @green_count..@order.size {
    invariant stays_exact(old changes, old @colors, changes, @colors)
    invariant adds_true_yellow(old changes, changes, @colors)
    invariant @colors.keys() == (old @colors).keys()
    invariant every done in 0..at { progress(@colors.get(@order[done])) >= progress(:yellow) }
    invariant every entry: Entry {
      @colors.get(entry) == (old @colors).get(entry)
        or (@order.has(entry)
          and (old @colors).get(entry) == :red
          and @colors.get(entry) == :yellow)
    }

    paint(edit @colors, @order[at], :yellow, edit changes)
  }
}

// A later majority began from all that an earlier one could have made final, so its order wins.
// Within one majority the order only grows, so the longer one wins.
pub fn History.is_ahead_of(self, other: History) -> Bool {
  @era > other.era or (@era == other.era and @order.size > other.order.size)
}

// Adds all that another office knows. An entry whose proposed place is overruled keeps its color,
// and waits for a new place.
pub fn History.merge(edit self, other: History, edit changes: List<Change>) {
  proved require @agrees_with(other)
  claim @keeps(old self) and @keeps(other)
  claim stays_exact(old changes, old @colors, changes, @colors)
  claim adds_true_yellow(old changes, changes, @colors)
  claim @green_count == max(old @green_count, other.green_count)
  claim @era == max(old @era, other.era)
  claim @order == if other.is_ahead_of(old self) { other.order } else { old @order }
  claim if (old self).is_interrupted() and other.is_interrupted() { @is_interrupted() }
  claim sequence.merges_in_order(old self, self, other)

  // Each entry takes the later of its two colors.
  claim every entry: Entry {
    progress(@colors.get(entry))
      == max(progress((old @colors).get(entry)), progress(other.colors.get(entry)))
  }

  if other.is_ahead_of(self) {
    @order.truncate(@green_count)
    @order.extend(other.order[@green_count..])
    @era = other.era
    @roll = other.roll
  }

  if other.green_count > @green_count {
    paint_green(edit @colors, edit @exhibit_count, other.green(), @green_count, edit changes)
    @green_count = other.green_count
  }

  paint_pending(edit @colors, other.colors, edit changes)
}

// The entries of one color that have no place, in the order that this office heard of them.
fn History.unplaced(self, wanted: Color) -> List<Entry> {
  proved require wanted is not :green(_)
  claim are_unplaced(self, wanted, result) and are_as_heard(self, result)

  proposed = Set.of(@order[@green_count..])
  var found = List<Entry>()
  for entry, color in @colors {
    if color == wanted and not proposed.has(entry) { found.push(entry) }
  }

  found
}

// The same entries, in the order that they wait for a place.
fn History.queue(self, color: Color) -> List<Entry> {
  proved require color is not :green(_)
  claim are_unplaced(self, color, result) and are_in_turn(self, result)

  heard = @unplaced(color)
  spec unsorted = heard
  sorted = urgent_first(heard)
  proof hurrying.sorts_in_turn(self, color, unsorted, sorted)
  sorted
}

// The entries that have no place, in the order that they wait for one.
pub fn History.waiting(self) -> List<Entry> {
  claim result.all_distinct(entry => entry)
  claim every entry in result { @colors.has(entry) and not @order.has(entry) }
  claim every entry, _ in @colors { @order.has(entry) or result.has(entry) }
  claim are_in_turn(self, result)

  yellow = @queue(:yellow)
  red = @queue(:red)
  proof hurrying.colors_take_turns(self, yellow, red)
  yellow + red
}

// A majority gives no place to a notice after which it would have half of the open offices or
// fewer.
fn History.may_place(self, entry: Entry, members: Set<OfficeId>) -> Bool {
  claim result == may_follow(members, @roll.founder_count, @order, entry)

  proof placing.one_more_place(@order, entry)
  notice = entry.notice() else return true
  @roll.allows(members, notice)
}

// Places the first waiting entry that this majority may, until there's none.
fn History.place_waiting(edit self, members: Set<OfficeId>) {
  claim @has_added_places(old self)
  claim @places_in_turn(members, (old @order).size) and @has_placed_all(members)

  loop {
    decreases @colors.size - @order.size

    has_changed = @place_until_change(members)
    proof placing.has_room(self)
    if not has_changed { return }
  }
}

// Returns true if it stopped at a notice that may allow one of those that it passed over.
fn History.place_until_change(edit self, members: Set<OfficeId>) -> Bool {
  claim @has_added_places(old self) and @places_in_turn(members, (old @order).size)
  claim if result { @order.size > (old @order).size } else { @has_placed_all(members) }

  waiting = @waiting()
  for at, entry in waiting {
    invariant every placed in @order {
      (old @order).has(placed) or any done in 0..at { waiting[done] == placed }
    }

    invariant every done in 0..at {
      @order.has(waiting[done])
        or not may_follow(members, @roll.founder_count, @order, waiting[done])
    }

    if not @may_place(entry, members) { continue }
    spec before = self
    proof hurrying.keeps_its_turn(old self, waiting, at, @order)
    prove is_next(@colors, members, @roll.founder_count, @order, entry)
    is_change = @append(entry)
    if is_change { return true }
    proof placing.allows_the_same(members, @roll.founder_count, before.order, entry)
  }

  false
}

// A majority's leader takes in a new entry, and places it if it may. The notices that were waiting
// for it follow.
pub fn History.propose(
  edit self,
  entry: Entry,
  members: Set<OfficeId>,
  edit changes: List<Change>,
) {
  proved require not @colors.has(entry)
  claim @keeps(old self) and @colors.has(entry) and (old @order).is_prefix_of(@order)
  claim stays_exact(old changes, old @colors, changes, @colors)
  claim adds_no_yellow(old changes, changes)
  claim every other: Entry {
    @colors.get(other) == if other == entry { :red } else { (old @colors).get(other) }
  }

  claim @era == old @era and @green_count == old @green_count
  claim @order == old @order or @order.get((old @order).size) == entry
  claim if (old self).gives_majority(members) { @gives_majority(members) }
  claim if (old self).has_placed_all(members) {
    @places_in_turn(members, (old @order).size)
      and @has_placed_all(members)
      and sequence.adds_behind(old self, self, entry, (old @colors).keys())
  }

  @learn(entry, edit changes)
  spec start = self
  if @may_place(entry, members) {
    is_change = @append(entry)
    spec placed = self
    if is_change {
      @place_waiting(members)
    } else {
      proof placing.allows_the_same(members, @roll.founder_count, start.order, entry)
    }

    prove if start.gives_majority(members) { @gives_majority(members) } by {
      placing.majority_lasts(members, @roll.founder_count, start.order, placed.order, @green_count)
      placing.keeps_the_rules(placed, self, members)
    }

    prove if (old self).has_placed_all(members) { @places_in_turn(members, start.order.size) } by {
      placing.takes_its_turn(start, placed, members, start.order.size, entry)
    }
  }

  proof if (old self).has_placed_all(members) { placing.keeps_the_rules(start, self, members) }
}

// Proposes a new majority's order. The last majority's places are kept, since any of them may be
// final at an office that's out of reach. The other yellow entries follow, and then the red ones.
pub fn History.begin_era(edit self, era: Size, members: Set<OfficeId>) {
  proved require @is_interrupted() and era > @era
  claim @green_count == old @green_count
  claim if (old self).gives_majority(members) { @gives_majority(members) }
  claim @keeps(old self) and @era == era and (old @order).is_prefix_of(@order)
  claim sequence.stays_ahead(old self, self)
  claim identical(@colors, old @colors) and @places_yellow_first()
  claim puts_urgent_first(old self, @order)
  claim puts_letters_behind(old self, @order)
  claim @places_in_turn(members, (old @order).size) and @has_placed_all(members)
  claim every yellow: Entry {
    every red: Entry {
      if yellow.is_evidence()
          and progress(@colors.get(red)) <= progress(:red) < progress(@colors.get(yellow)) {
        precedes(@order, yellow, red)
      }
    }
  }

  @place_waiting(members)
  proof placing.keeps_the_rules(old self, self, members)
  proof placing.urgent_goes_first(old self, self, members)
  proof placing.letters_go_behind(old self, self, members)
  @era = era
}
