// The majority rule, in terms of an order's entries. Only claims use this. roll.stet has the code,
// which looks at just the notices.
import ./entry { Entry }
import ./exhibits { exhibits_in }
import ./office_id { OfficeId }
import ./roll { Notice, is_majority }

pub spec fn notices_in(entries: [Entry]) -> [Notice] {
  opaque

  claim result.size == entries.size - exhibits_in(entries)

  last = entries.last() else return []
  earlier = notices_in(entries[..entries.size - 1])
  if last.notice() is some(notice) { earlier + [notice] } else { earlier }
}

// The group has more than half of the offices that are open once these entries have their places.
pub spec fn has_majority(members: Set<OfficeId>, founder_count: Size, order: [Entry]) -> Bool {
  opaque
  is_majority(members, founder_count, notices_in(order))
}

// It has after the first `start` places, and still has after each further one.
pub spec fn keeps_majority(
  members: Set<OfficeId>,
  founder_count: Size,
  order: [Entry],
  start: Size,
) -> Bool {
  opaque
  every count in start..=order.size { has_majority(members, founder_count, order[..count]) }
}

// A majority may give the entry the next place, since it would still be one afterward.
pub spec fn may_follow(
  members: Set<OfficeId>,
  founder_count: Size,
  order: [Entry],
  entry: Entry,
) -> Bool {
  entry.is_evidence() or has_majority(members, founder_count, order + [entry])
}
