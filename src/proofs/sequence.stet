// What it takes for one entry to stay ahead of another, in a history and at an office.
import ../color { Color, progress }
import ../entry { Entry, precedes }
import ../history { History }
import ../office { Message, Office }
import ./action { is_about }
import ./facts { is_caught_up, owes }

// If `second` is known, then `first` was heard of before it.
pub spec fn is_heard_first(colors: Map<Entry, Color>, first: Entry, second: Entry) -> Bool {
  if colors.position(second) is some(later) {
    colors.position(first) is some(earlier) and earlier < later
  } else {
    true
  }
}

// An entry that's new is the last to have been heard of.
pub spec fn hears_last(before: Map<Entry, Color>, after: Map<Entry, Color>, entry: Entry) -> Bool {
  every first: Entry {
    every second: Entry {
      if is_heard_first(before, first, second) and (entry != second or before.has(first)) {
        is_heard_first(after, first, second)
      }
    }
  }
}

// The green entries that are new have been heard of in their order.
pub spec fn hears_green(
  before: Map<Entry, Color>,
  after: Map<Entry, Color>,
  green: [Entry],
) -> Bool {
  every first: Entry {
    every second: Entry {
      if is_heard_first(before, first, second) and precedes(green, first, second) {
        is_heard_first(after, first, second)
      }
    }
  }
}

// The entries that are new have been heard of in the order that their sender did.
pub spec fn hears_theirs(
  before: Map<Entry, Color>,
  after: Map<Entry, Color>,
  theirs: Map<Entry, Color>,
) -> Bool {
  every first: Entry {
    every second: Entry {
      if is_heard_first(before, first, second) and is_heard_first(theirs, first, second) {
        is_heard_first(after, first, second)
      }
    }
  }
}

// `first` is evidence from the same office as `second`, and is ahead of it in each of the ways that
// decide a new majority's order.
pub spec fn is_ahead(history: History, first: Entry, second: Entry) -> Bool {
  colors = history.colors
  first.is_evidence()
    and first.origin == second.origin
    and is_heard_first(colors, first, second)
    and precedes(history.order, first, second)
    and (progress(colors.get(second)) <= progress(:red)
      or progress(colors.get(first)) > progress(:red))
}

pub spec fn stays_ahead(before: History, after: History) -> Bool {
  every first: Entry {
    every second: Entry {
      if is_ahead(before, first, second) { is_ahead(after, first, second) }
    }
  }
}

// The entry has been added behind these.
pub spec fn adds_behind(before: History, after: History, entry: Entry, known: [Entry]) -> Bool {
  every first: Entry {
    every second: Entry {
      if is_ahead(before, first, second) and (entry != second or known.has(first)) {
        is_ahead(after, first, second)
      }
    }
  }
}

// What's ahead in both histories is ahead in the merged one.
pub spec fn merges_in_order(before: History, after: History, other: History) -> Bool {
  every first: Entry {
    every second: Entry {
      if is_ahead(before, first, second) and is_ahead(other, first, second) {
        is_ahead(after, first, second)
      }
    }
  }
}

// It's so of the history that the message carries, if any.
pub spec fn shows_ahead(message: Message, first: Entry, second: Entry) -> Bool {
  if message.body is :request(:report(history)) | :bulletin(:merged(history)) {
    is_ahead(history, first, second)
  } else {
    true
  }
}

// The message won't bring `second` to the office, or give it a place there, ahead of `first`.
pub spec fn comes_in_order(office: Office, message: Message, first: Entry, second: Entry) -> Bool {
  history = office.history
  message.group != office.group.number
    or (shows_ahead(message, first, second)
      and (not is_about(message, :entry(second)) or history.colors.has(first))
      and (message.body != :bulletin(:place(history.order.size, second))
        or not office.is_ordering()
        or history.order.has(first)))
}

// An office keeps entries in the order that they reach it, and passes them on in that order. Each
// of its handlers claims this, as part of `has_handled`.
pub spec fn keeps_in_order(
  before: Office,
  heard: Message?,
  after: Office,
  sent: [Message],
) -> Bool {
  opaque
  every first: Entry {
    every second: Entry {
      if is_caught_up(before)
          and is_ahead(before.history, first, second)
          and (if heard is some(message) {
            comes_in_order(before, message, first, second)
          } else {
            true
          })
          and (before.has_registered(second)
            or not after.has_registered(second)
            or before.history.colors.has(first)) {
        is_ahead(after.history, first, second) and every message in sent {
          shows_ahead(message, first, second)
            and (not is_about(message, :entry(second))
              or (after.group.number == before.group.number and owes(before, :entry(first))))
        }
      }
    }
  }
}
