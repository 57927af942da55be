// Sorting one color's list by urgency gives the order that `waits_ahead` describes.
import ../history { Color, Entry, History, hurries, priority, waits_ahead }
import ../urgency { goes_ahead, is_urgent_first, next_urgent }
import ./sequence { is_heard_first }

// These are just the entries of one color that have no place.
pub spec fn are_unplaced(history: History, wanted: Color, entries: [Entry]) -> Bool {
  entries.all_distinct(entry => entry)
    and (every entry in entries {
      history.colors.get(entry) == wanted and not history.order.has(entry)
    })
    and every entry, color in history.colors {
      color != wanted or history.order.has(entry) or entries.has(entry)
    }
}

pub spec fn are_as_heard(history: History, entries: [Entry]) -> Bool {
  every later, second in entries {
    every earlier, first in entries {
      if is_heard_first(history.colors, first, second) { earlier < later }
    }
  }
}

pub spec fn are_in_turn(history: History, entries: [Entry]) -> Bool {
  every later, second in entries {
    every earlier, first in entries {
      if waits_ahead(history.colors, history.order, first, second) { earlier < later }
    }
  }
}

proof fn priority_is_next_urgent(history: History, color: Color, heard: [Entry], at: Size) {
  require are_unplaced(history, color, heard), are_as_heard(history, heard), at < heard.size

  spec next = next_urgent(heard, heard[at].origin, at)
  spec found = priority(history.colors, history.order, heard[at])
  claim if next < heard.size {
    history.colors.position(heard[next]) is some(position) and position == found
  } else {
    found == history.colors.size
  }
}

pub proof fn sorts_in_turn(history: History, color: Color, heard: [Entry], sorted: [Entry]) {
  require are_unplaced(history, color, heard), are_as_heard(history, heard)
  require is_urgent_first(heard, sorted)
  claim are_unplaced(history, color, sorted) and are_in_turn(history, sorted)

  prove every a, first in heard {
    every b, second in heard {
      if waits_ahead(history.colors, history.order, first, second) { goes_ahead(heard, a, b) }
    }
  } by {
    priority_is_next_urgent(history, color, heard, a)
    priority_is_next_urgent(history, color, heard, b)
  }
}

// Whatever hurries an entry also hurries its office's earlier ones.
pub proof fn keeps_own_order(colors: Map<Entry, Color>, order: [Entry]) {
  claim every first: Entry {
    every second: Entry {
      if first.origin == second.origin
          and colors.has(first)
          and colors.get(first) == colors.get(second)
          and is_heard_first(colors, first, second) {
        waits_ahead(colors, order, first, second)
      }
    }
  }
}

// Placing some of the entries that wait ahead of this one puts no other ahead of it.
pub proof fn keeps_its_turn(history: History, waiting: [Entry], at: Size, longer: [Entry]) {
  require are_in_turn(history, waiting), at < waiting.size, not longer.has(waiting[at])
  require history.order.is_prefix_of(longer)
  require every entry in longer {
    history.order.has(entry) or any done in 0..at { waiting[done] == entry }
  }

  spec colors = history.colors
  claim every other: Entry {
    if waits_ahead(colors, longer, other, waiting[at]) {
      waits_ahead(colors, history.order, other, waiting[at])
    }
  }

  // The urgent entry that hurries it doesn't wait ahead of it, and so still has no place.
  spec found = priority(colors, history.order, waiting[at])
  if found < colors.size {
    spec urgent = colors.keys()[found]
    prove urgent == waiting[at] or waits_ahead(colors, history.order, waiting[at], urgent)
    prove hurries(colors, longer, urgent, waiting[at])
  }

  prove every other: Entry {
    priority(colors, history.order, other) <= priority(colors, longer, other)
  }
}

pub proof fn urgent_waits_ahead(history: History, longer: [Entry], urgent: Entry, other: Entry) {
  require history.is_more_urgent(urgent, other)
  require history.order.is_prefix_of(longer), not longer.has(urgent)
  claim waits_ahead(history.colors, longer, urgent, other)
}
