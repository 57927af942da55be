// The order in which entries wait for a place, counted afresh after each one. Only claims use this.
// urgency.stet has the code, and the two share these words:
// - A *letter* is a piece of ordinary evidence, and so never a notice.
// - An entry's *carrier* is the urgent entry that takes it to the front. That's the first waiting
//   one of its office and color, from the entry itself on.
// - An entry's *rank* is how many letters its carrier has to carry, and then the carrier's
//   position, which breaks ties. An entry with no carrier ranks last.
import ./color { Color, progress }
import ./entry { Entry, precedes }
import ./history { History }
import ./majority { may_follow }
import ./office_id { OfficeId }
import ./proofs/sequence
import ./urgency { Rank }

// An urgent entry that's waiting can carry itself, and its office's earlier entries of its color.
pub spec fn can_carry(
  colors: Map<Entry, Color>,
  order: [Entry],
  urgent: Entry,
  entry: Entry,
) -> Bool {
  urgent.is_urgent()
    and colors.has(urgent)
    and not order.has(urgent)
    and urgent.origin == entry.origin
    and colors.get(urgent) == colors.get(entry)
    and not sequence.is_heard_first(colors, urgent, entry)
}

// The position of the entry's carrier in the order that the office heard of them, or else the end.
pub spec fn carrier_of(colors: Map<Entry, Color>, order: [Entry], entry: Entry) -> Int {
  opaque

  claim 0 <= result <= colors.size
  claim if result < colors.size { can_carry(colors, order, colors.keys()[result], entry) }
  claim every urgent: Entry {
    if can_carry(colors, order, urgent, entry) {
      colors.position(urgent) is some(at) and result <= at
    }
  }

  colors.keys().find_where(urgent => can_carry(colors, order, urgent, entry)) else colors.size
}

// The letter is still waiting ahead of the urgent entry, in its office and color.
pub spec fn carries_letter(
  colors: Map<Entry, Color>,
  order: [Entry],
  urgent: Entry,
  letter: Entry,
) -> Bool {
  letter.content is :ordinary(_)
    and not order.has(letter)
    and letter.origin == urgent.origin
    and colors.get(letter) == colors.get(urgent)
    and sequence.is_heard_first(colors, letter, urgent)
}

// The letters that have to go with the urgent entry, if it goes next.
pub spec fn letters_of(colors: Map<Entry, Color>, order: [Entry], urgent: Entry) -> [Entry] {
  opaque

  claim result.size <= colors.size and result.all_distinct(letter => letter)
  claim every letter: Entry {
    result.has(letter) == (colors.has(letter) and carries_letter(colors, order, urgent, letter))
  }

  colors.keys().filter(letter => carries_letter(colors, order, urgent, letter))
}

pub spec fn rank_of(colors: Map<Entry, Color>, order: [Entry], entry: Entry) -> Rank {
  carrier = carrier_of(colors, order, entry)
  if carrier == colors.size { return (carrier, carrier) }
  (letters_of(colors, order, colors.keys()[carrier]).size, carrier)
}

// Entries wait for the next place by color, then by rank, and then in the order that the office
// heard of them. Each place that's given can change the ranks.
pub spec fn waits_ahead(
  colors: Map<Entry, Color>,
  order: [Entry],
  first: Entry,
  second: Entry,
) -> Bool {
  ours = rank_of(colors, order, first)
  theirs = rank_of(colors, order, second)
  progress(colors.get(first)) > progress(colors.get(second))
    or (colors.has(first)
      and colors.get(first) == colors.get(second)
      and (ours < theirs or (ours == theirs and sequence.is_heard_first(colors, first, second))))
}

// The entry is the first of those that are waiting that may follow this order.
pub spec fn is_next(
  colors: Map<Entry, Color>,
  members: Set<OfficeId>,
  founder_count: Size,
  order: [Entry],
  entry: Entry,
) -> Bool {
  opaque
  may_follow(members, founder_count, order, entry) and every other: Entry {
    if waits_ahead(colors, order, other, entry)
        and may_follow(members, founder_count, order, other) {
      order.has(other)
    }
  }
}

// The entry is urgent, and has no letters to carry.
pub spec fn has_clear_way(history: History, urgent: Entry) -> Bool {
  urgent.content is :urgent(_)
    and history.colors.has(urgent)
    and every letter, _ in history.colors {
      not carries_letter(history.colors, history.order, urgent, letter)
    }
}

pub spec fn has_no_carrier(history: History, entry: Entry) -> Bool {
  every urgent: Entry { not can_carry(history.colors, history.order, urgent, entry) }
}

// No rank has fewer letters than this urgent entry's, and it was heard of before any entry that
// could carry `other`.
pub spec fn wins_any_tie(history: History, urgent: Entry, other: Entry) -> Bool {
  has_clear_way(history, urgent) and every rival: Entry {
    if can_carry(history.colors, history.order, rival, other) {
      sequence.is_heard_first(history.colors, urgent, rival)
    }
  }
}

// `other` is another office's entry, with no place and no later color. However the letters are
// counted, it ranks behind the urgent entry.
pub spec fn is_more_urgent(history: History, urgent: Entry, other: Entry) -> Bool {
  urgent.content is :urgent(_)
    and history.colors.has(urgent)
    and not history.order.has(other)
    and other.origin != urgent.origin
    and progress(history.colors.get(other)) <= progress(history.colors.get(urgent))
    and (has_no_carrier(history, other) or wins_any_tie(history, urgent, other))
}

// The urgent entry has a clear way, and the letter is waiting in the same color.
pub spec fn passes_letter(history: History, urgent: Entry, letter: Entry) -> Bool {
  has_clear_way(history, urgent)
    and letter.content is :ordinary(_)
    and not history.order.has(letter)
    and history.colors.get(letter) == history.colors.get(urgent)
}

// **Urgency.** An urgent entry isn't left behind other offices' less urgent ones.
pub spec fn puts_urgent_first(history: History, order: [Entry]) -> Bool {
  opaque
  every urgent: Entry {
    every other: Entry {
      if is_more_urgent(history, urgent, other) { precedes(order, urgent, other) }
    }
  }
}

// **No waiting behind letters.** An urgent entry with a clear way goes ahead of all the ordinary
// evidence that's waiting in its color, whatever else is urgent.
pub spec fn puts_letters_behind(history: History, order: [Entry]) -> Bool {
  opaque
  every urgent: Entry {
    every letter: Entry {
      if passes_letter(history, urgent, letter) { precedes(order, urgent, letter) }
    }
  }
}

// With no urgent entry waiting, those of one color go just by when the office heard of them.
pub proof fn waits_as_heard(history: History, first: Entry, second: Entry) {
  require every entry, _ in history.colors {
    entry.content is not :urgent(_) or history.order.has(entry)
  }

  require history.colors.has(first), history.colors.get(first) == history.colors.get(second)
  claim waits_ahead(history.colors, history.order, first, second)
    == sequence.is_heard_first(history.colors, first, second)
}
