// How a majority's leader gives places to the entries that are waiting. The terms for its claims
// come last.
part of history

// The entries of one color that have no place, in the order that this office heard of them.
fn History.unplaced(self, wanted: Color) -> List<Entry> {
  proved require wanted is not :green(_)
  claim are_unplaced(self, wanted, result) and are_as_heard(self, result)

  proposed = Set.of(@order[@green_count..])
  var found = List<Entry>()
  for entry, color in @colors {
    if color == wanted and not proposed.has(entry) { found.push(entry) }
  }

  found
}

// The same entries, in the order that they wait for a place.
fn History.queue(self, color: Color) -> List<Entry> {
  proved require color is not :green(_)
  claim are_unplaced(self, color, result) and are_in_turn(self, result)

  heard = @unplaced(color)
  spec unsorted = heard
  sorted = urgent_first(heard)
  proof carrying.sorts_in_turn(self, color, unsorted, sorted)
  sorted
}

// The entries that have no place, in the order that they wait for one.
pub fn History.waiting(self) -> List<Entry> {
  claim result.all_distinct(entry => entry)
  claim every entry in result { @colors.has(entry) and not @order.has(entry) }
  claim every entry, _ in @colors { @order.has(entry) or result.has(entry) }
  claim are_in_turn(self, result)

  yellow = @queue(:yellow)
  red = @queue(:red)
  proof carrying.colors_take_turns(self, yellow, red)
  yellow + red
}

// A majority gives no place to a notice after which it would have half of the open offices or
// fewer.
fn History.may_place(self, entry: Entry, members: Set<OfficeId>) -> Bool {
  claim result == may_follow(members, @roll.founder_count, @order, entry)

  proof placing.one_more_place(@order, entry)
  notice = entry.notice() else return true
  @roll.allows(members, notice)
}

// Places the first waiting entry that this majority may, until there's none.
fn History.place_waiting(edit self, members: Set<OfficeId>) {
  claim @has_added_places(old self)
  claim @places_in_turn(members, (old @order).size) and @has_placed_all(members)

  loop {
    decreases @colors.size - @order.size

    has_changed = @place_until_change(members)
    proof placing.has_room(self)
    if not has_changed { return }
  }
}

// Returns true if it stopped at a notice that may allow one of those that it passed over.
fn History.place_until_change(edit self, members: Set<OfficeId>) -> Bool {
  claim @has_added_places(old self) and @places_in_turn(members, (old @order).size)
  claim if result { @order.size > (old @order).size } else { @has_placed_all(members) }

  waiting = @waiting()
  for at, entry in waiting {
    invariant every placed in @order {
      (old @order).has(placed) or any done in 0..at { waiting[done] == placed }
    }

    invariant every done in 0..at {
      @order.has(waiting[done])
        or not may_follow(members, @roll.founder_count, @order, waiting[done])
    }

    if not @may_place(entry, members) { continue }
    spec before = self
    proof carrying.keeps_its_turn(old self, waiting, at, @order)
    prove is_next(@colors, members, @roll.founder_count, @order, entry)
    is_change = @append(entry)
    if is_change { return true }
    proof placing.allows_the_same(members, @roll.founder_count, before.order, entry)
  }

  false
}

// A majority's leader takes in a new entry, and places it if it may. The notices that were waiting
// for it follow.
pub fn History.propose(
  edit self,
  entry: Entry,
  members: Set<OfficeId>,
  edit changes: List<Change>,
) {
  proved require not @colors.has(entry)
  claim @has_taken_in(old self, entry, members)
  claim stays_exact(old changes, old @colors, changes, @colors)
  claim adds_no_yellow(old changes, changes)
  claim if (old self).has_placed_all(members) { @places_in_turn(members, (old @order).size) }

  @learn(entry, edit changes)
  spec start = self
  if @may_place(entry, members) {
    is_change = @append(entry)
    spec placed = self
    if is_change {
      @place_waiting(members)
    } else {
      proof placing.allows_the_same(members, @roll.founder_count, start.order, entry)
    }

    prove if start.gives_majority(members) { @gives_majority(members) } by {
      placing.majority_lasts(members, @roll.founder_count, start.order, placed.order, @green_count)
      placing.keeps_the_rules(placed, self, members)
    }

    prove if (old self).has_placed_all(members) { @places_in_turn(members, start.order.size) } by {
      placing.takes_its_turn(start, placed, members, start.order.size, entry)
    }
  }

  proof if (old self).has_placed_all(members) { placing.keeps_the_rules(start, self, members) }
}

// Proposes a new majority's order. The last majority's places are kept, since any of them may be
// final at an office that's out of reach. The other yellow entries follow, and then the red ones.
pub fn History.begin_era(edit self, era: Size, members: Set<OfficeId>) {
  proved require @is_interrupted() and era > @era
  claim @green_count == old @green_count
  claim if (old self).gives_majority(members) { @gives_majority(members) }
  claim @keeps(old self) and @era == era and (old @order).is_prefix_of(@order)
  claim sequence.stays_ahead(old self, self)
  claim identical(@colors, old @colors) and @places_yellow_first()
  claim puts_urgent_first(old self, @order)
  claim puts_letters_behind(old self, @order)
  claim @places_in_turn(members, (old @order).size) and @has_placed_all(members)
  claim every yellow: Entry {
    every red: Entry {
      if yellow.is_evidence()
          and progress(@colors.get(red)) <= progress(:red) < progress(@colors.get(yellow)) {
        precedes(@order, yellow, red)
      }
    }
  }

  @place_waiting(members)
  proof placing.keeps_the_rules(old self, self, members)
  proof placing.urgent_goes_first(old self, self, members)
  @era = era
}

// The new entry is red, and nothing else has changed color. Any places that were added begin with
// its own, and a majority that had placed all that it could still is one, and still has.
pub spec fn History.has_taken_in(
  self,
  before: History,
  entry: Entry,
  members: Set<OfficeId>,
) -> Bool {
  @keeps(before)
    and before.order.is_prefix_of(@order)
    and (every other: Entry {
      @colors.get(other) == if other == entry { :red } else { before.colors.get(other) }
    })
    and @era == before.era
    and @green_count == before.green_count
    and (@order == before.order or @order.get(before.order.size) == entry)
    and (not before.gives_majority(members) or @gives_majority(members))
    and (not before.has_placed_all(members)
      or (@has_placed_all(members)
        and sequence.adds_behind(before, self, entry, before.colors.keys())))
}

// Every known entry has a place, except a notice that has to wait.
pub spec fn History.has_placed_all(self, members: Set<OfficeId>) -> Bool {
  every entry, _ in @colors {
    @order.has(entry) or not may_follow(members, @roll.founder_count, @order, entry)
  }
}

// No red entry comes before yellow evidence.
pub spec fn History.places_yellow_first(self) -> Bool {
  every later, entry in @order {
    every earlier in 0..later {
      not (@colors.get(@order[earlier]) == :red
        and @colors.get(entry) == :yellow
        and entry.is_evidence())
    }
  }
}

// Each place from `start` on went to the first waiting entry that was allowed it.
pub spec fn History.places_in_turn(self, members: Set<OfficeId>, start: Size) -> Bool {
  opaque
  every at in start..@order.size {
    is_next(@colors, members, @roll.founder_count, @order[..at], @order[at])
  }
}

// The order may have grown, and nothing else has changed.
pub spec fn History.has_added_places(self, earlier: History) -> Bool {
  earlier.order.is_prefix_of(@order)
    and identical(@colors, earlier.colors)
    and @green_count == earlier.green_count
    and @era == earlier.era
    and @roll.founder_count == earlier.roll.founder_count
}
