// The order in which entries of one color wait for a place, when some of them are urgent.
import ./history { Entry, OfficeId }

// For each entry, the position of its office's first urgent entry from there on, or else the end.
fn priorities_of(entries: [Entry]) -> List<Int> {
  var priorities = List.filled(entries.size, entries.size), next_urgent = Map<OfficeId, Int>()
  for at, entry in reverse entries {
    if entry.is_urgent() { next_urgent[entry.origin] = at }
    if next_urgent.get(entry.origin) is some(position) { priorities[at] = position }
  }

  priorities
}

// Moves the urgent entries to the front. None may pass its own office's earlier entries, so each
// takes those along, just ahead of it. Ties keep their order.
pub fn urgent_first(take entries: List<Entry>) -> List<Entry> {
  if not entries.any(entry => entry.is_urgent()) { return entries }
  priorities = priorities_of(entries)
  var positions = List.filled_by(entries.size, at => at)
  positions.sort_by_int(at => priorities[at])
  positions.map(at => entries[at])
}
