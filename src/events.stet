// The record of every office's changes of color, which is what the user is shown.
import ./color { Change }
import ./entry { Entry }
import ./office { Office }
import ./office_id { OfficeId }
import ./proofs/changes { stays_exact, traces }

pub data Event { office: OfficeId, change: Change }

pub spec fn changes_at(events: [Event], id: OfficeId) -> [Change] {
  events.filter(event => event.office == id).map(event => event.change)
}

// Each office's events were exact up to `before`, and those that were added keep them so.
pub spec fn stays_on_record(
  earlier: [Event],
  before: [Office],
  events: [Event],
  after: [Office],
) -> Bool {
  after.size == before.size and every id in 0..after.size {
    stays_exact(
      changes_at(earlier, id),
      before[id].history.colors,
      changes_at(events, id),
      after[id].history.colors,
    )
  }
}

// The events are exactly each office's changes of color. One that's new began with no entries.
pub spec fn are_exact(events: [Event], before: [Office], after: [Office]) -> Bool {
  every id, office in after {
    every entry: Entry {
      was = if id < before.size { before[id].history.colors.get(entry) } else { none }
      traces(changes_at(events, id), entry, was, office.history.colors.get(entry))
    }
  }
}

pub fn record(id: OfficeId, take changes: List<Change>, edit events: List<Event>) {
  claim every other: OfficeId {
    added = if other == id { old changes } else { [] }
    changes_at(events, other) == changes_at(old events, other) + added
  }

  for at, change in take changes {
    invariant every other: OfficeId {
      added = if other == id { (old changes)[..at] } else { [] }
      changes_at(events, other) == changes_at(old events, other) + added
    }

    events.push(Event { office: id, change })
  }
}
