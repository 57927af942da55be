// What offices register and put in order.
import ./office_id { OfficeId }
import ./roll { Notice }

// An entry is a piece of ordinary or urgent evidence with its title, or a notice that an office
// opens or closes.
pub type Content = ordinary(Text) | urgent(Text) | notice(Notice)

// Each office counts its own entries from 1, so it needs nobody's help to make one that's unique.
pub data Entry { origin: OfficeId, serial: Int, content: Content }

pub fn Entry.notice(self) -> Notice? {
  if @content is :notice(notice) { notice } else { none }
}

pub fn Entry.is_evidence(self) -> Bool { @content is :ordinary(_) | :urgent(_) }

pub fn Entry.is_urgent(self) -> Bool { @content is :urgent(_) }

// If `second` is in the list, then `first` comes before it.
pub spec fn precedes(entries: [Entry], first: Entry, second: Entry) -> Bool {
  every at, entry in entries {
    if entry == second {
      any earlier in 0..at { entries[earlier] == first }
    }
  }
}
