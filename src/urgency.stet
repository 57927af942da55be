// Sorts the waiting entries of one color, when some of them are urgent. waiting.stet states the
// rule, and says what a letter, a carrier and a rank are. One more word is needed here: an
// entry's *turn* is the worst of its own rank and those of its office's earlier entries.
//
// The code comes first. The terms for its claims follow, and name each entry by its position.
import ./entry { Entry, precedes }
import ./office_id { OfficeId }

// A carrier's number of letters, and its position. The lower goes first.
pub type Rank = (Int, Int)

// Moves the urgent entries to the front. None may pass its own office's earlier entries, so each
// carries those, just ahead of it. The next to go is always the one with the fewest letters left to
// carry, and of those the earliest.
//
// One sort gives the same order as counting afresh after each place. A carrier's going changes no
// other office's counts, and leaves its own office's next carrier with just the letters between the
// two. So every rank is known from the start. A carrier that ranks better than an earlier one of
// its office has to wait for that one, but then beats all that lost to it, so it shares that one's
// turn. `sorts_in_turn` in proofs/carrying.stet proves this, and urgency.tests compares the sort
// with a model that does count afresh.
pub fn urgent_first(take entries: List<Entry>) -> List<Entry> {
  proved require entries.all_distinct(entry => entry)
  claim is_urgent_first(old entries, result)

  if not entries.any(entry => entry.is_urgent()) { return entries }
  turns = turns_of(entries)
  var positions = List.filled_by(entries.size, at => at)
  positions.sort_by(at => turns[at])
  positions.map(at => entries[at])
}

// An entry can't go before its office's earlier ones, so its turn comes with the worst of their
// ranks and its own.
fn turns_of(entries: [Entry]) -> List<Rank> {
  claim result.size == entries.size
  claim every at, turn in result { turn == turn_at(entries, at) }

  var turns = ranks_of(entries), worst = Map<OfficeId, Rank>()
  for at, entry in entries {
    invariant every id: OfficeId { (worst.get(id) else (0, 0)) == worst_rank(entries, id, at) }
    invariant every other, turn in turns {
      turn == if other < at { turn_at(entries, other) } else { rank_at(entries, other) }
    }

    if worst.get(entry.origin) is some(earlier) and earlier > turns[at] { turns[at] = earlier }
    worst[entry.origin] = turns[at]
  }

  turns
}

// Each entry's rank at the time when its carrier is the first that its office has left.
fn ranks_of(entries: [Entry]) -> List<Rank> {
  claim result.size == entries.size
  claim every at, rank in result { rank == rank_at(entries, at) }

  carriers = carriers_of(entries)
  var letters = List.filled(entries.size + 1, 0)
  for at, entry in entries {
    invariant every carrier, count in letters { count == letters_at(entries, carrier, at).size }

    if entry.content is :ordinary(_) { letters[carriers[at]] += 1 }
  }

  // The last count is of the letters that have no carrier, and may be small. Those entries have to
  // rank last, so it's replaced with more letters than any carrier can have.
  letters[entries.size] = entries.size
  carriers.map(carrier => (letters[carrier], carrier))
}

// For each entry, the position of its carrier, or else the end.
fn carriers_of(entries: [Entry]) -> List<Int> {
  claim result.size == entries.size
  claim every at, entry in entries { result[at] == carrier_at(entries, entry.origin, at) }

  var carriers = List.filled(entries.size, entries.size), upcoming = Map<OfficeId, Int>()
  for at, entry in reverse entries {
    invariant every id: OfficeId {
      (upcoming.get(id) else entries.size) == carrier_at(entries, id, at)
    }

    invariant every done in at..entries.size {
      carriers[done] == carrier_at(entries, entries[done].origin, done)
    }

    if entry.is_urgent() { upcoming[entry.origin] = at }
    if upcoming.get(entry.origin) is some(position) { carriers[at] = position }
  }

  carriers
}

// The position of the carrier of an entry that this office has at `start`, or else the end.
pub spec fn carrier_at(entries: [Entry], origin: OfficeId, start: Int) -> Int {
  opaque

  decreases entries.size - start
  require 0 <= start <= entries.size
  claim start <= result <= entries.size
  claim if result < entries.size {
    entries[result].is_urgent() and entries[result].origin == origin
  }

  claim every at in start..result {
    not (entries[at].is_urgent() and entries[at].origin == origin)
  }

  entry = entries.get(start) else return start
  if entry.is_urgent() and entry.origin == origin {
    start
  } else {
    carrier_at(entries, origin, start + 1)
  }
}

// The letters before `end` whose carrier is at this position.
pub spec fn letters_at(entries: [Entry], carrier: Int, end: Int) -> [Entry] {
  opaque

  decreases end
  require 0 <= end <= entries.size
  claim result.size <= end
  claim every letter: Entry {
    result.has(letter) == any at in 0..end {
      entries[at] == letter and carries_letter_at(entries, carrier, at)
    }
  }

  claim if entries.all_distinct(entry => entry) { result.all_distinct(entry => entry) }

  if end == 0 { return [] }
  earlier = letters_at(entries, carrier, end - 1)
  if carries_letter_at(entries, carrier, end - 1) { earlier + [entries[end - 1]] } else { earlier }
}

pub spec fn carries_letter_at(entries: [Entry], carrier: Int, at: Int) -> Bool {
  require 0 <= at < entries.size

  entries[at].content is :ordinary(_) and carrier_at(entries, entries[at].origin, at) == carrier
}

pub spec fn rank_at(entries: [Entry], at: Int) -> Rank {
  require 0 <= at < entries.size

  carrier = carrier_at(entries, entries[at].origin, at)
  if carrier == entries.size { return (carrier, carrier) }
  (letters_at(entries, carrier, entries.size).size, carrier)
}

// The worst rank among the office's entries before `end`.
pub spec fn worst_rank(entries: [Entry], origin: OfficeId, end: Int) -> Rank {
  opaque

  decreases end
  require 0 <= end <= entries.size
  claim every at in 0..end {
    entries[at].origin != origin or rank_at(entries, at) <= result
  }

  claim result == (0, 0) or any at in 0..end {
    entries[at].origin == origin and rank_at(entries, at) == result
  }

  if end == 0 { return (0, 0) }
  earlier = worst_rank(entries, origin, end - 1)
  rank = rank_at(entries, end - 1)
  if entries[end - 1].origin == origin and rank > earlier { rank } else { earlier }
}

pub spec fn turn_at(entries: [Entry], at: Int) -> Rank {
  require 0 <= at < entries.size

  worst_rank(entries, entries[at].origin, at + 1)
}

// Of the entries at two positions, the one whose turn comes sooner goes first.
pub spec fn goes_ahead(entries: [Entry], first: Int, second: Int) -> Bool {
  require 0 <= first < entries.size, 0 <= second < entries.size

  ours = turn_at(entries, first)
  theirs = turn_at(entries, second)
  ours < theirs or (ours == theirs and first < second)
}

pub spec fn is_urgent_first(entries: [Entry], sorted: [Entry]) -> Bool {
  opaque
  sorted.all_distinct(entry => entry)
    and (every entry in sorted { entries.has(entry) })
    and (every entry in entries { sorted.has(entry) })
    and every a, first in entries {
      every b, second in entries {
        if goes_ahead(entries, a, b) { precedes(sorted, first, second) }
      }
    }
}
