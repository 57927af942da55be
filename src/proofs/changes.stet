// What it means for a list of changes to be exact.
import ../color { Change, Color, progress }
import ../entry { Entry }

// The changes to this entry lead from one color to the other. Each begins where the last one ended,
// and ends on a later color.
pub spec fn traces(changes: [Change], entry: Entry, from: Color?, to: Color?) -> Bool {
  last = changes.last() else return from == to
  earlier = changes[..changes.size - 1]
  if last.entry == entry {
    last.to == to and progress(last.from) < progress(to) and traces(earlier, entry, from, last.from)
  } else {
    traces(earlier, entry, from, to)
  }
}

// The changes are exactly those between two sets of colors: none is missing, repeated or made up.
pub spec fn is_exact(
  changes: [Change],
  before: Map<Entry, Color>,
  after: Map<Entry, Color>,
) -> Bool {
  every entry: Entry { traces(changes, entry, before.get(entry), after.get(entry)) }
}

// Changes that were exact up to `before` have been added to, and are exact up to `after`.
pub spec fn stays_exact(
  earlier: [Change],
  before: Map<Entry, Color>,
  changes: [Change],
  after: Map<Entry, Color>,
) -> Bool {
  every entry: Entry {
    every start: Color? {
      if traces(earlier, entry, start, before.get(entry)) {
        traces(changes, entry, start, after.get(entry))
      }
    }
  }
}

// An exact list could still take an entry through yellow on its way to green. Here, each change to
// yellow that's been added is of an entry that's yellow now.
pub spec fn adds_true_yellow(earlier: [Change], changes: [Change], now: Map<Entry, Color>) -> Bool {
  every change in changes {
    change.to != :yellow or earlier.has(change) or now.get(change.entry) == :yellow
  }
}

pub spec fn adds_no_yellow(earlier: [Change], changes: [Change]) -> Bool {
  every change in changes { change.to != :yellow or earlier.has(change) }
}

proof fn traces_join(
  first: [Change],
  second: [Change],
  entry: Entry,
  a: Color?,
  b: Color?,
  c: Color?,
) {
  require traces(first, entry, a, b), traces(second, entry, b, c)
  claim traces(first + second, entry, a, c)

  if second.last() is some(last) {
    traces_join(
      first,
      second[..second.size - 1],
      entry,
      a,
      b,
      if last.entry == entry { last.from } else { c },
    )
  }
}

proof fn exact_changes_add_up(
  earlier: [Change],
  before: Map<Entry, Color>,
  added: [Change],
  all: [Change],
  after: Map<Entry, Color>,
) {
  about is_exact(added, before, after), stays_exact(earlier, before, all, after)

  require is_exact(added, before, after), all == earlier + added

  claim stays_exact(earlier, before, all, after)

  prove every entry: Entry {
    every start: Color? {
      if traces(earlier, entry, start, before.get(entry)) {
        traces(all, entry, start, after.get(entry))
      }
    }
  } by {
    traces_join(earlier, added, entry, start, before.get(entry), after.get(entry))
  }
}
