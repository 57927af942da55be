// The order in which entries of one color wait for a place, when some of them are urgent.
import ./history { Entry, OfficeId, precedes }

// A number of letters, and the position of an urgent entry. The lower goes first.
pub type Rank = (Int, Int)

// The position of the office's first urgent entry from `start` on, or else the end.
pub spec fn next_urgent(entries: [Entry], origin: OfficeId, start: Int) -> Int {
  opaque

  decreases entries.size - start
  require 0 <= start <= entries.size
  claim start <= result <= entries.size
  claim if result < entries.size {
    entries[result].is_urgent() and entries[result].origin == origin
  }

  claim every at in start..result {
    not (entries[at].is_urgent() and entries[at].origin == origin)
  }

  entry = entries.get(start) else return start
  if entry.is_urgent() and entry.origin == origin {
    start
  } else {
    next_urgent(entries, origin, start + 1)
  }
}

// Of the entries at two positions, the one whose office has an urgent entry sooner goes first.
pub spec fn goes_ahead(entries: [Entry], first: Int, second: Int) -> Bool {
  require 0 <= first < entries.size, 0 <= second < entries.size

  ours = next_urgent(entries, entries[first].origin, first)
  theirs = next_urgent(entries, entries[second].origin, second)
  ours < theirs or (ours == theirs and first < second)
}

pub spec fn is_urgent_first(entries: [Entry], sorted: [Entry]) -> Bool {
  opaque
  sorted.all_distinct(entry => entry)
    and (every entry in sorted { entries.has(entry) })
    and (every entry in entries { sorted.has(entry) })
    and every a, first in entries {
      every b, second in entries {
        if goes_ahead(entries, a, b) { precedes(sorted, first, second) }
      }
    }
}

// For each entry, the position of the urgent entry that takes it along, or else the end.
fn carriers_of(entries: [Entry]) -> List<Int> {
  claim result.size == entries.size
  claim every at, entry in entries { result[at] == next_urgent(entries, entry.origin, at) }

  var carriers = List.filled(entries.size, entries.size), upcoming = Map<OfficeId, Int>()
  for at, entry in reverse entries {
    invariant every id: OfficeId {
      (upcoming.get(id) else entries.size) == next_urgent(entries, id, at)
    }

    invariant every done in at..entries.size {
      carriers[done] == next_urgent(entries, entries[done].origin, done)
    }

    if entry.is_urgent() { upcoming[entry.origin] = at }
    if upcoming.get(entry.origin) is some(position) { carriers[at] = position }
  }

  carriers
}

// An urgent entry ranks by how many letters it takes along, and then by its position. Those that it
// takes along share its rank, and the rest come last.
fn ranks_of(entries: [Entry]) -> List<Rank> {
  carriers = carriers_of(entries)
  var letters = List.filled(entries.size + 1, 0)
  for at, entry in entries {
    if entry.content is :evidence(_) { letters[carriers[at]] += 1 }
  }

  letters[entries.size] = entries.size
  carriers.map(carrier => (letters[carrier], carrier))
}

// An entry can't go before its office's earlier ones, so its turn comes with the worst of their
// ranks and its own.
fn turns_of(entries: [Entry]) -> List<Rank> {
  var turns = ranks_of(entries), worst = Map<OfficeId, Rank>()
  for at, entry in entries {
    if worst.get(entry.origin) is some(earlier) and earlier > turns[at] { turns[at] = earlier }
    worst[entry.origin] = turns[at]
  }

  turns
}

// Moves the urgent entries to the front. None may pass its own office's earlier entries, so each
// takes those along, just ahead of it. The next to go is always the one with the fewest letters
// left to take, and of those the earliest.
pub fn urgent_first(take entries: List<Entry>) -> List<Entry> {
  proved require entries.all_distinct(entry => entry)
  claim is_urgent_first(old entries, result)

  if not entries.any(entry => entry.is_urgent()) { return entries }
  turns = turns_of(entries)
  var positions = List.filled_by(entries.size, at => at)
  positions.sort_by(at => turns[at])
  positions.map(at => entries[at])
}
