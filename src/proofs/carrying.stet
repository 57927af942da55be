// Sorting one color's list by urgency gives the order that `waits_ahead` describes.
import ../color { Color }
import ../entry { Entry }
import ../history { History }
import ../urgency { carrier_at, goes_ahead, is_urgent_first, letters_at, rank_at, turn_at }
import ../waiting {
  carrier_of, has_clear_way, is_more_urgent, letters_of, passes_letter, rank_of, waits_ahead,
}
import ./sequence { is_heard_first }

// These are just the entries of one color that have no place.
pub spec fn are_unplaced(history: History, wanted: Color, entries: [Entry]) -> Bool {
  entries.all_distinct(entry => entry)
    and (every entry in entries {
      history.colors.get(entry) == wanted and not history.order.has(entry)
    })
    and every entry, color in history.colors {
      color != wanted or history.order.has(entry) or entries.has(entry)
    }
}

pub spec fn are_as_heard(history: History, entries: [Entry]) -> Bool {
  every later, second in entries {
    every earlier, first in entries {
      if is_heard_first(history.colors, first, second) { earlier < later }
    }
  }
}

// Once those before it have their places, none of the rest waits ahead of an entry.
pub spec fn are_in_turn(history: History, entries: [Entry]) -> Bool {
  opaque
  every at, entry in entries {
    every later in at..entries.size {
      not waits_ahead(history.colors, history.order + entries[..at], entries[later], entry)
    }
  }
}

// A later entry of the same office and color has no better rank.
proof fn later_ranks_behind(
  colors: Map<Entry, Color>,
  order: [Entry],
  first: Entry,
  second: Entry,
) {
  require first.origin == second.origin, colors.has(first), colors.get(first) == colors.get(second)
  require is_heard_first(colors, first, second)
  claim rank_of(colors, order, first) <= rank_of(colors, order, second)

  spec ours = carrier_of(colors, order, first)
  spec theirs = carrier_of(colors, order, second)
  prove ours <= theirs
  if theirs < colors.size {
    pigeonhole(
      letters_of(colors, order, colors.keys()[ours]),
      letter => letter,
      letters_of(colors, order, colors.keys()[theirs]),
    )
  }
}

// Whatever can carry an entry can also carry its office's earlier ones.
pub proof fn keeps_own_order(colors: Map<Entry, Color>, order: [Entry]) {
  claim every first: Entry {
    every second: Entry {
      if first.origin == second.origin
          and colors.has(first)
          and colors.get(first) == colors.get(second)
          and is_heard_first(colors, first, second) {
        waits_ahead(colors, order, first, second)
      }
    }
  } by {
    later_ranks_behind(colors, order, first, second)
  }
}

proof fn turns_rise(heard: [Entry], first: Int, second: Int) {
  require 0 <= first < second < heard.size, heard[first].origin == heard[second].origin
  claim goes_ahead(heard, first, second)
}

// Of the entries that were waiting, `longer` has placed just those that go ahead of the one at
// position `next`.
spec fn has_reached(
  history: History,
  color: Color,
  heard: [Entry],
  longer: [Entry],
  next: Int,
) -> Bool {
  are_unplaced(history, color, heard)
    and are_as_heard(history, heard)
    and 0 <= next < heard.size
    and (every entry in history.order { longer.has(entry) })
    and every at, entry in heard { longer.has(entry) == goes_ahead(heard, at, next) }
}

// The rule and the sort give an entry that's still waiting the same carrier.
proof fn carriers_agree(
  history: History,
  color: Color,
  heard: [Entry],
  longer: [Entry],
  next: Int,
  at: Int,
) {
  require has_reached(history, color, heard, longer, next)
  require 0 <= at < heard.size, not goes_ahead(heard, at, next)

  spec carrier = carrier_at(heard, heard[at].origin, at)
  spec found = carrier_of(history.colors, longer, heard[at])
  claim if carrier < heard.size {
    history.colors.position(heard[carrier]) is some(position) and position == found
  } else {
    found == history.colors.size
  }

  if at < carrier < heard.size { turns_rise(heard, at, carrier) }
}

// The office's earlier urgent entries have gone with their letters, so only the next one's are
// left.
proof fn has_no_more_letters(
  history: History,
  color: Color,
  heard: [Entry],
  longer: [Entry],
  next: Int,
) {
  require has_reached(history, color, heard, longer, next)

  spec carrier = carrier_at(heard, heard[next].origin, next)

  require carrier < heard.size

  spec left = letters_of(history.colors, longer, heard[carrier])
  spec carried = letters_at(heard, carrier, heard.size)
  claim left.size <= carried.size

  prove every at, letter in heard {
    if left.has(letter) { carried.has(letter) }
  } by {
    if at < next { turns_rise(heard, at, next) }
    prove next <= at < carrier
    prove carrier_at(heard, letter.origin, at) == carrier
  }

  pigeonhole(left, letter => letter, carried)
}

// An entry whose turn is still to come is behind all the letters of the rank that gave it that
// turn.
proof fn has_letters_left(
  history: History,
  color: Color,
  heard: [Entry],
  longer: [Entry],
  next: Int,
  worst: Int,
  carrier: Int,
) {
  require has_reached(history, color, heard, longer, next)
  require 0 <= worst <= carrier < heard.size, heard[carrier].is_urgent()
  require heard[worst].origin == heard[carrier].origin, turn_at(heard, next) < rank_at(heard, worst)

  spec left = letters_of(history.colors, longer, heard[carrier])
  claim rank_at(heard, worst) <= (left.size, carrier)

  spec earlier = carrier_at(heard, heard[worst].origin, worst)
  spec carried = letters_at(heard, earlier, heard.size)
  prove earlier <= carrier
  prove every at, letter in heard {
    if carried.has(letter) { left.has(letter) }
  } by {
    prove carrier_at(heard, letter.origin, at) == earlier and letter.content is :ordinary(_)
    prove rank_at(heard, at) == rank_at(heard, worst)
    prove not goes_ahead(heard, at, next)
    prove at < carrier and letter.origin == heard[carrier].origin
  }

  pigeonhole(carried, letter => letter, left)
}

// The turns were worked out at the start, but counting afresh picks the same entry.
proof fn goes_next(
  history: History,
  color: Color,
  heard: [Entry],
  longer: [Entry],
  next: Int,
  other: Int,
) {
  require has_reached(history, color, heard, longer, next)
  require 0 <= other < heard.size, not goes_ahead(heard, other, next)
  claim not waits_ahead(history.colors, longer, heard[other], heard[next])

  carriers_agree(history, color, heard, longer, next, next)
  carriers_agree(history, color, heard, longer, next, other)
  spec ours = carrier_at(heard, heard[next].origin, next)
  spec theirs = carrier_at(heard, heard[other].origin, other)
  if heard[other].origin == heard[next].origin {
    if next < other {
      later_ranks_behind(history.colors, longer, heard[next], heard[other])
    }
  } else if theirs < heard.size {
    // By now, our urgent entry ranks no worse than its turn, and theirs no better than its own.
    spec worst = worst_position(heard, other)
    has_no_more_letters(history, color, heard, longer, next)
    has_letters_left(history, color, heard, longer, next, worst, theirs)
    spec our_letters = letters_of(history.colors, longer, heard[ours]).size
    spec their_letters = letters_of(history.colors, longer, heard[theirs]).size
    prove (our_letters, ours) < (their_letters, theirs)
    prove if ours < theirs { is_heard_first(history.colors, heard[ours], heard[theirs]) }
  }
}

// The position of the entry whose rank gives this one its turn.
spec fn worst_position(heard: [Entry], at: Int) -> Int {
  opaque

  require 0 <= at < heard.size
  claim 0 <= result <= at and heard[result].origin == heard[at].origin
  claim rank_at(heard, result) == turn_at(heard, at) and rank_at(heard, at) <= turn_at(heard, at)

  range_list(0, at).find_where(
    worst => heard[worst].origin == heard[at].origin and rank_at(heard, worst) == turn_at(heard, at)
  ) else at
}

proof fn reaches(
  history: History,
  color: Color,
  heard: [Entry],
  sorted: [Entry],
  at: Int,
  next: Int,
) {
  require are_unplaced(history, color, heard), are_as_heard(history, heard)
  require is_urgent_first(heard, sorted),
    0 <= at < sorted.size,
    0 <= next < heard.size,
    heard[next] == sorted[at]
  claim has_reached(history, color, heard, history.order + sorted[..at], next)

  prove every other, entry in heard {
    sorted[..at].has(entry) == goes_ahead(heard, other, next)
  } by {
    prove other == next or goes_ahead(heard, other, next) or goes_ahead(heard, next, other)
  }
}

pub proof fn sorts_in_turn(history: History, color: Color, heard: [Entry], sorted: [Entry]) {
  require are_unplaced(history, color, heard), are_as_heard(history, heard)
  require is_urgent_first(heard, sorted)
  claim are_unplaced(history, color, sorted) and are_in_turn(history, sorted)

  prove every at, entry in sorted {
    every later in at..sorted.size {
      not waits_ahead(history.colors, history.order + sorted[..at], sorted[later], entry)
    }
  } by {
    if heard.find(entry) is some(next) and heard.find(sorted[later]) is some(other) {
      reaches(history, color, heard, sorted, at, next)
      prove not (history.order + sorted[..at]).has(sorted[later])
      goes_next(history, color, heard, history.order + sorted[..at], next, other)
    }
  }
}

// A rank depends only on which evidence of its color has a place.
proof fn ranks_the_same(colors: Map<Entry, Color>, a: [Entry], b: [Entry], entry: Entry) {
  require every other: Entry {
    if other.is_evidence() and colors.get(other) == colors.get(entry) {
      a.has(other) == b.has(other)
    }
  }

  claim rank_of(colors, a, entry) == rank_of(colors, b, entry)

  spec at = carrier_of(colors, a, entry)
  if at < colors.size {
    spec urgent = colors.keys()[at]
    pigeonhole(letters_of(colors, a, urgent), letter => letter, letters_of(colors, b, urgent))
    pigeonhole(letters_of(colors, b, urgent), letter => letter, letters_of(colors, a, urgent))
  }
}

proof fn waits_the_same(
  colors: Map<Entry, Color>,
  a: [Entry],
  b: [Entry],
  first: Entry,
  second: Entry,
) {
  require every other: Entry {
    if other.is_evidence() and colors.get(other) == colors.get(second) {
      a.has(other) == b.has(other)
    }
  }

  claim waits_ahead(colors, a, first, second) == waits_ahead(colors, b, first, second)

  ranks_the_same(colors, a, b, second)
  if colors.get(first) == colors.get(second) { ranks_the_same(colors, a, b, first) }
}

pub proof fn colors_take_turns(history: History, yellow: [Entry], red: [Entry]) {
  require are_unplaced(history, :yellow, yellow), are_in_turn(history, yellow)
  require are_unplaced(history, :red, red), are_in_turn(history, red)

  spec both = yellow + red
  claim are_in_turn(history, both)

  prove every at, entry in both {
    every later in at..both.size {
      not waits_ahead(history.colors, history.order + both[..at], both[later], entry)
    }
  } by {
    if at >= yellow.size {
      spec reds = red[..at - yellow.size]
      waits_the_same(
        history.colors,
        history.order + both[..at],
        history.order + reds,
        both[later],
        entry,
      )
    }
  }
}

// Passing over the notices that have to wait puts no later entry ahead of this one.
pub proof fn keeps_its_turn(history: History, waiting: [Entry], at: Int, longer: [Entry]) {
  require are_in_turn(history, waiting), 0 <= at < waiting.size, history.order.is_prefix_of(longer)
  require every entry in longer {
    history.order.has(entry) or any done in 0..at { waiting[done] == entry }
  }

  require every done in 0..at { longer.has(waiting[done]) or not waiting[done].is_evidence() }
  claim every later in at..waiting.size {
    not waits_ahead(history.colors, longer, waiting[later], waiting[at])
  } by {
    waits_the_same(
      history.colors,
      longer,
      history.order + waiting[..at],
      waiting[later],
      waiting[at],
    )
  }
}

proof fn clear_way_ranks_first(history: History, longer: [Entry], urgent: Entry) {
  require has_clear_way(history, urgent), history.order.is_prefix_of(longer), not longer.has(urgent)

  spec colors = history.colors
  claim colors.position(urgent) is some(at) and rank_of(colors, longer, urgent) == (0, at)

  pigeonhole(letters_of(colors, longer, urgent), letter => letter, [])
}

// A letter counts against its own carrier, so its rank is never as good as a clear way's.
pub proof fn urgent_waits_ahead(history: History, longer: [Entry], urgent: Entry, other: Entry) {
  require is_more_urgent(history, urgent, other) or passes_letter(history, urgent, other)
  require history.order.is_prefix_of(longer), not longer.has(urgent), not longer.has(other)
  claim waits_ahead(history.colors, longer, urgent, other)

  if has_clear_way(history, urgent) { clear_way_ranks_first(history, longer, urgent) }
}
