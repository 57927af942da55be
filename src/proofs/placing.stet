// What follows from giving each place to the first waiting entry that may have it.
import ../color { progress }
import ../entry { Entry, precedes }
import ../exhibits { exhibits_in }
import ../history { History }
import ../majority { has_majority, keeps_majority, may_follow, notices_in }
import ../office_id { OfficeId }
import ../roll { Notice, is_majority, is_majority_from, is_open, open_offices }
import ../waiting {
  is_more_urgent, is_next, passes_letter, puts_letters_behind, puts_urgent_first, waits_ahead,
}
import ./carrying
import ./sequence

pub proof fn one_more_place(order: [Entry], entry: Entry) {
  claim exhibits_in(order + [entry]) == exhibits_in(order) + Int(entry.is_evidence())
  claim notices_in(order + [entry])
    == notices_in(order) + if entry.notice() is some(notice) { [notice] } else { [] }
}

// Only the notices matter, so a roll can tell whether a group keeps its majority.
pub proof fn notices_decide(
  members: Set<OfficeId>,
  founder_count: Size,
  order: [Entry],
  start: Size,
) {
  decreases order.size
  require start <= order.size
  claim notices_in(order[..start]).size <= notices_in(order).size
  claim keeps_majority(members, founder_count, order, start)
    == is_majority_from(members, founder_count, notices_in(order), notices_in(order[..start]).size)

  spec skipped = notices_in(order[..start]).size
  if start < order.size {
    spec earlier = order[..order.size - 1]
    notices_decide(members, founder_count, earlier, start)
    one_more_place(earlier, order[order.size - 1])
    majority_goes_on(members, founder_count, earlier, order[order.size - 1], start)
    if order[order.size - 1].notice() is some(notice) {
      majority_goes_on_after(members, founder_count, notices_in(earlier), notice, skipped)
    }
  }
}

proof fn majority_goes_on(
  members: Set<OfficeId>,
  founder_count: Size,
  order: [Entry],
  entry: Entry,
  start: Size,
) {
  require start <= order.size
  claim keeps_majority(members, founder_count, order + [entry], start)
    == (keeps_majority(members, founder_count, order, start)
      and has_majority(members, founder_count, order + [entry]))
}

proof fn majority_goes_on_after(
  members: Set<OfficeId>,
  founder_count: Size,
  notices: [Notice],
  notice: Notice,
  start: Int,
) {
  require start <= notices.size
  claim is_majority_from(members, founder_count, notices + [notice], start)
    == (is_majority_from(members, founder_count, notices, start)
      and is_majority(members, founder_count, notices + [notice]))
}

proof fn repeat_changes_nothing(
  members: Set<OfficeId>,
  founder_count: Size,
  notices: [Notice],
  repeat: Notice,
  next: Notice,
) {
  require notices.has(repeat)
  claim is_majority(members, founder_count, notices + [repeat] + [next])
    == is_majority(members, founder_count, notices + [next])

  spec longer = notices + [repeat]
  prove every id: OfficeId {
    is_open(founder_count, longer + [next], id) == is_open(founder_count, notices + [next], id)
  }

  prove open_offices(founder_count, longer).size() == open_offices(founder_count, notices).size()
}

// Evidence, or a notice that repeats an earlier one, allows just what was allowed before it.
pub proof fn allows_the_same(
  members: Set<OfficeId>,
  founder_count: Size,
  order: [Entry],
  entry: Entry,
) {
  require if entry.notice() is some(notice) { notices_in(order).has(notice) }
  claim every next: Entry {
    may_follow(members, founder_count, order + [entry], next)
      == may_follow(members, founder_count, order, next)
  } by {
    one_more_place(order, entry)
    if entry.notice() is some(repeat) and next.notice() is some(notice) {
      repeat_changes_nothing(members, founder_count, notices_in(order), repeat, notice)
    }
  }
}

pub proof fn takes_its_turn(
  before: History,
  after: History,
  members: Set<OfficeId>,
  start: Size,
  entry: Entry,
) {
  require before.places_in_turn(members, start)
  require is_next(before.colors, members, before.roll.founder_count, before.order, entry)
  require after.has_added_places(before), after.order == before.order + [entry]
  claim after.places_in_turn(members, start)
}

pub proof fn majority_lasts(
  members: Set<OfficeId>,
  founder_count: Size,
  order: [Entry],
  longer: [Entry],
  start: Size,
) {
  decreases longer.size
  require keeps_majority(members, founder_count, order, start),
    start <= order.size,
    order.is_prefix_of(longer)
  require every at in order.size..longer.size {
    may_follow(members, founder_count, longer[..at], longer[at])
  }

  claim keeps_majority(members, founder_count, longer, start)

  if order.size < longer.size {
    majority_lasts(members, founder_count, order, longer[..longer.size - 1], start)
  }
}

// A group that's a majority from some place on is one from any later place, and in a shorter order.
pub proof fn majority_narrows(
  members: Set<OfficeId>,
  founder_count: Size,
  order: [Entry],
  start: Size,
  shorter: [Entry],
  later: Size,
) {
  require keeps_majority(members, founder_count, order, start),
    shorter.is_prefix_of(order),
    start <= later
  claim keeps_majority(members, founder_count, shorter, later)
}

pub proof fn majorities_add_up(
  members: Set<OfficeId>,
  founder_count: Size,
  order: [Entry],
  start: Size,
  longer: [Entry],
  later: Size,
) {
  require keeps_majority(members, founder_count, order, start), order.is_prefix_of(longer)
  require keeps_majority(members, founder_count, longer, later), later <= order.size
  claim keeps_majority(members, founder_count, longer, start)
}

// Evidence may always be placed, so nothing that waits behind it goes ahead of it.
proof fn goes_in_turn(
  before: History,
  after: History,
  members: Set<OfficeId>,
  first: Entry,
  second: Entry,
) {
  require after.has_added_places(before), after.places_in_turn(members, before.order.size)
  require first.is_evidence(), precedes(before.order, first, second)
  require every at in before.order.size..after.order.size {
    if after.order[at] == second and not after.order[..at].has(first) {
      waits_ahead(before.colors, after.order[..at], first, second)
    }
  }

  claim precedes(after.order, first, second)
}

pub proof fn urgent_goes_first(before: History, after: History, members: Set<OfficeId>) {
  require after.has_added_places(before), after.places_in_turn(members, before.order.size)
  claim puts_urgent_first(before, after.order) and puts_letters_behind(before, after.order)

  prove every urgent: Entry {
    every other: Entry {
      if is_more_urgent(before, urgent, other) or passes_letter(before, urgent, other) {
        precedes(after.order, urgent, other)
      }
    }
  } by {
    prove every at in before.order.size..after.order.size {
      if after.order[at] == other and not after.order[..at].has(urgent) {
        waits_ahead(before.colors, after.order[..at], urgent, other)
      }
    } by {
      carrying.urgent_waits_ahead(before, after.order[..at], urgent, other)
    }

    // It waits ahead whenever `other` could be placed, so it's placed first.
    goes_in_turn(before, after, members, urgent, other)
  }
}

// Whatever is urgent, evidence stays ahead of an earlier color, and of its office's later entries.
pub proof fn keeps_the_rules(before: History, after: History, members: Set<OfficeId>) {
  require after.has_added_places(before), after.places_in_turn(members, before.order.size)
  claim every first: Entry {
    every second: Entry {
      if first.is_evidence()
          and precedes(before.order, first, second)
          and progress(before.colors.get(first)) > progress(before.colors.get(second)) {
        precedes(after.order, first, second)
      }
    }
  } by {
    goes_in_turn(before, after, members, first, second)
  }

  claim sequence.stays_ahead(before, after) by {
    prove every first: Entry {
      every second: Entry {
        if sequence.is_ahead(before, first, second) { precedes(after.order, first, second) }
      }
    } by {
      prove every at in before.order.size..after.order.size {
        if after.order[at] == second and not after.order[..at].has(first) {
          waits_ahead(before.colors, after.order[..at], first, second)
        }
      } by {
        carrying.keeps_own_order(before.colors, after.order[..at])
      }

      goes_in_turn(before, after, members, first, second)
    }
  }

  claim if before.gives_majority(members) { after.gives_majority(members) } by {
    majority_lasts(
      members, before.roll.founder_count, before.order, after.order, before.green_count,
    )
  }
}

pub proof fn founders_are_majority(members: Set<OfficeId>, history: History) {
  spec count = history.roll.founder_count

  require history.order.is_empty(),
    count > 0,
    every id: OfficeId { members.has(id) == (id < count) }

  claim history.gives_majority(members)

  pigeonhole(open_offices(count, []).keys(), id => id, members.keys())
  prove members.keys().count(id => is_open(count, [], id)) == members.size
}

pub proof fn newcomer_is_minority(members: Set<OfficeId>, history: History) {
  spec count = history.roll.founder_count

  require history.order.is_empty(), every id in members { id >= count }

  claim not history.gives_majority(members)

  prove members.keys().count(id => is_open(count, [], id)) == 0
}

pub proof fn has_room(history: History) {
  claim history.order.size <= history.colors.size

  pigeonhole(history.order, entry => entry, history.colors.keys())
}
