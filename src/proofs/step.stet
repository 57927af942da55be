// What one call of a handler may do to an office, in as much detail as the rules need. The proof of
// agreement works from `is_step`.
import ../color { Change, Color, progress }
import ../entry { Entry, precedes }
import ../history { History }
import ../majority { keeps_majority }
import ../office { Body, Message, Office }

// `heard` is the message that was delivered, if any.
pub spec fn is_step(before: Office, heard: Message?, after: Office, sent: [Message]) -> Bool {
  after.id == before.id
    and after.history.keeps(before.history)
    and is_entry_step(before, heard, after)
    and is_yellow_step(before, heard, after, sent)
    and is_order_step(before, heard, after)
    and is_majority_step(before, heard, after)
    and is_exchange_step(before, heard, after)
    and is_gathering_step(before, heard, after)
    and is_green_step(before, heard, after)
    and is_tally_step(before, heard, after)
    and every message in sent {
      stands_behind(after, message, learned(before, heard))
        and (message.body is not :request(:report(_)) or after.group.number > before.group.number)
    }
}

// What the message says, if it's from the office's own group.
pub spec fn heeded(office: Office, heard: Message?) -> Body? {
  if heard is some(message) and message.group == office.group.number { message.body } else { none }
}

// The color that such a message gives the entry.
pub spec fn told(office: Office, heard: Message?, entry: Entry) -> Color? {
  (try heeded(office, heard)).color_of(entry)
}

// A new entry is one that the office has registered, or been told of.
pub spec fn is_entry_step(before: Office, heard: Message?, after: Office) -> Bool {
  before.contents.is_prefix_of(after.contents) and every entry, _ in after.history.colors {
    before.history.colors.has(entry)
      or after.has_registered(entry)
      or told(before, heard, entry) is not none
  }
}

// The office has left a group that was ordering this entry.
pub spec fn is_cut_short(before: Office, after: Office, entry: Entry) -> Bool {
  after.group.number > before.group.number
    and before.is_ordering()
    and before.history.order.has(entry)
    and before.history.colors.get(entry) == :red
}

pub spec fn may_be_yellow(before: Office, heard: Message?, after: Office, entry: Entry) -> Bool {
  before.history.colors.get(entry) == :yellow
    or is_cut_short(before, after, entry)
    or told(before, heard, entry) == :yellow
}

// **Yellow.** An entry turns yellow whenever its ordering is cut short, and otherwise only on
// another office's word. No message calls any other entry yellow.
pub spec fn is_yellow_step(
  before: Office,
  heard: Message?,
  after: Office,
  sent: [Message],
) -> Bool {
  every entry: Entry {
    color = after.history.colors.get(entry)
    (if is_cut_short(before, after, entry) { progress(color) >= progress(:yellow) } else { true })
      and (may_be_yellow(before, heard, after, entry)
        or (color != :yellow and every message in sent { message.body.color_of(entry) != :yellow }))
  }
}

// Nor is any other entry reported as turning yellow, even on its way to green.
pub spec fn reports_true_yellow(
  before: Office,
  heard: Message?,
  after: Office,
  changes: [Change],
) -> Bool {
  every change in changes {
    change.to != :yellow or may_be_yellow(before, heard, after, change.entry)
  }
}

// The history that the office merges with its own, if any.
pub spec fn offered(office: Office, heard: Message?) -> History? {
  message = try heard
  match heeded(office, heard) {
    some(:request(:report(theirs))) if office.is_leader() and office.awaited.has(message.from) =>
      theirs
    some(:bulletin(:merged(theirs))) if not office.is_leader() => theirs
    else => none
  }
}

// The history whose order the office carries on from.
pub spec fn base(office: Office, heard: Message?) -> History {
  if offered(office, heard) is some(theirs) and theirs.is_ahead_of(office.history) {
    theirs
  } else {
    office.history
  }
}

// An era begins only at a leader that has every report. Only the leader adds places as
// it likes, and the others add just the one that it proposes.
pub spec fn is_order_step(before: Office, heard: Message?, after: Office) -> Bool {
  start = base(before, heard)
  order = after.history.order
  if after.is_leader() and after.is_ordering() {
    start.order.is_prefix_of(order) and (start.era == after.history.era or after.awaited.is_empty())
  } else {
    after.history.era == start.era
      and (order == start.order
        or (after.is_ordering()
          and heeded(before, heard) is some(:bulletin(:place(position, entry)))
          and position == start.order.size
          and order == start.order + [entry]))
  }
}

// How many green places the office has, or is told of by the history that it merges.
pub spec fn learned(office: Office, heard: Message?) -> Size {
  own = office.history.green_count
  if offered(office, heard) is some(theirs) and theirs.green_count > own {
    theirs.green_count
  } else {
    own
  }
}

// **Majorities.** A leader begins an era only if its group is a majority, and then keeps it one.
pub spec fn is_majority_step(before: Office, heard: Message?, after: Office) -> Bool {
  members = after.group.members
  is_beginning = before.history.era != after.group.number
  if after.is_leader()
      and after.is_ordering()
      and (is_beginning or before.history.gives_majority(members)) {
    keeps_majority(
      members,
      after.history.roll.founder_count,
      after.history.order,
      learned(before, heard),
    )
  } else {
    true
  }
}

// **Yellow first.** Nothing that's reported is dropped, and a new majority's order has all of it
// that it may, with the yellow evidence before the red entries.
pub spec fn is_exchange_step(before: Office, heard: Message?, after: Office) -> Bool {
  (if offered(before, heard) is some(theirs) { after.history.keeps(theirs) } else { true })
    and (after.history.era == base(before, heard).era
      or (after.history.has_placed_all(after.group.members)
        and after.history.places_yellow_first()))
}

// The entry is yellow or green in the office's own history, or in the one that it's merging.
pub spec fn was_past_red(before: Office, heard: Message?, after: Office, entry: Entry) -> Bool {
  progress(before.history.colors.get(entry)) > progress(:red)
    or is_cut_short(before, after, entry)
    or (offered(before, heard) is some(theirs)
      and progress(theirs.colors.get(entry)) > progress(:red))
}

// A leader takes nothing past red by itself during the exchange, and its first order goes by that.
pub spec fn is_gathering_step(before: Office, heard: Message?, after: Office) -> Bool {
  opaque
  if not after.is_leader() or before.history.era == after.group.number { return true }
  order = after.history.order
  every entry: Entry {
    if was_past_red(before, heard, after, entry) {
      progress(after.history.colors.get(entry)) > progress(:red)
        and (not after.is_ordering()
          or not entry.is_evidence()
          or (order.has(entry) and every red: Entry {
            was_past_red(before, heard, after, red) or precedes(order, entry, red)
          }))
    } else {
      after.is_ordering() or progress(after.history.colors.get(entry)) <= progress(:red)
    }
  }
}

// The office leads a majority, and all the other members have told it that they have these places.
pub spec fn has_confirmed(office: Office, count: Int) -> Bool {
  office.is_leader() and office.is_ordering() and every member in office.group.members {
    member == office.id or count <= office.stored_by(member)
  }
}

// A new green entry is either confirmed or learned.
pub spec fn is_green_step(before: Office, heard: Message?, after: Office) -> Bool {
  count = after.history.green_count
  count == before.history.green_count
    or has_confirmed(after, count)
    or (offered(before, heard) is some(theirs) and theirs.green() == after.history.green())
    or (heeded(before, heard) is some(:bulletin(:finalize(told))) and count == told)
}

// A leader's records of another member start empty, and change only on that member's word.
pub spec fn is_tally_step(before: Office, heard: Message?, after: Office) -> Bool {
  if after.group.number > before.group.number {
    heard is none and every member in after.group.members {
      (member == after.id or after.awaited.has(member)) and after.stored_by(member) == 0
    }
  } else {
    identical(after.group, before.group) and every member in after.group.members {
      is_sender = heard is some(message) and message.from == member
      (after.awaited.has(member) == before.awaited.has(member)
          or (is_sender and offered(before, heard) is not none and before.is_leader()))
        and (after.stored_by(member) == before.stored_by(member)
          or (is_sender
            and heeded(before, heard) is some(:request(:stored(count)))
            and count == after.stored_by(member)))
    }
  }
}

// The message tells the truth about its sender, which had at least `green_count` green places.
pub spec fn stands_behind(office: Office, message: Message, green_count: Size) -> Bool {
  history = office.history
  message.from == office.id
    and message.group == office.group.number
    and (every entry: Entry {
      progress(message.body.color_of(entry)) <= progress(history.colors.get(entry))
    })
    and match message.body {
      :request(:report(reported)) =>
        identical(reported, history) and not office.is_ordering() and history.is_interrupted()
      :request(:stored(count)) => office.is_ordering() and count <= history.order.size
      :bulletin(:merged(merged)) => office.is_leader()
        and merged.roll.founder_count == history.roll.founder_count
        and merged.era == history.era
        and merged.order == history.order
        and green_count <= merged.green_count <= history.green_count
        and (office.is_ordering() or merged.is_interrupted())
      :bulletin(:place(position, entry)) =>
        office.is_leader() and office.is_ordering() and history.order.get(position) == entry
      :bulletin(:finalize(count)) => count <= history.green_count and has_confirmed(office, count)
      :request(:submit(_)) | :bulletin(:share(_)) => true
    }
}
