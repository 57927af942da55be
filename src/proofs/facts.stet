// What the members of a group owe each other. The other proofs say that an office does nothing
// wrong, and this says that it does its part: it passes on what it learns, and takes in what it's
// told.
import ../color { progress }
import ../entry { Entry }
import ../office { Message, Office }
import ../office_id { OfficeId }

pub spec type Fact =
  | entry(Entry)           // There's such an entry.
  | yellow(Entry)          // It's at least yellow.
  | green_places(Int)      // At least this many places are green, counting notices.
  | places(Int)            // The group is ordering, and has proposed at least this many places.
  | reported(OfficeId)     // This member has reported to the group.
  | stored(OfficeId, Int)  // This member has stored at least this many of the group's places.

// These facts outlast the group that they were learned in.
pub spec fn is_lasting(fact: Fact) -> Bool { fact is :entry(_) | :yellow(_) | :green_places(_) }

pub spec fn knows(office: Office, fact: Fact) -> Bool {
  history = office.history
  match fact {
    :entry(entry) => history.colors.has(entry)
    :yellow(entry) => progress(history.colors.get(entry)) >= progress(:yellow)
    :green_places(count) => count <= history.green_count
    :places(count) => office.is_ordering() and count <= history.order.size
    :reported(member) => not office.awaited.has(member)
    :stored(member, count) => count <= office.stored_by(member)
  }
}

pub spec fn tells(message: Message, fact: Fact) -> Bool {
  match (fact, message.body) {
    (:entry(entry), body) => body.color_of(entry) is not none
    (:yellow(entry), body) => body.color_of(entry) == :yellow
    (:green_places(count), :request(:report(history)) | :bulletin(:merged(history))) =>
      count <= history.green_count
    (:green_places(count), :bulletin(:finalize(final))) => count <= final
    (:places(count), :bulletin(:merged(history))) =>
      history.era == message.group and count <= history.order.size
    (:places(count), :bulletin(:place(position, _))) => count <= position + 1
    (:reported(member), :request(:report(_))) => member == message.from
    (:stored(member, count), :request(:stored(stored))) =>
      member == message.from and count <= stored
    else => false
  }
}

// The offices that this one writes to are to know the fact. A leader owes nothing until it has
// every report.
pub spec fn owes(office: Office, fact: Fact) -> Bool {
  (not office.is_leader() or office.awaited.is_empty()) and match fact {
    :entry(_) | :green_places(_) => knows(office, fact)
    :yellow(entry) => office.history.colors.get(entry) == :yellow
    :places(_) => office.is_leader() and knows(office, fact)
    :reported(member) => not office.is_leader() and member == office.id
    :stored(member, count) =>
      not office.is_leader() and member == office.id and knows(office, :places(count))
  }
}

// A leader has left nothing undone that it could do. It has begun ordering if it may, given every
// entry a place that it may, and made final each place that all the others have stored.
pub spec fn is_caught_up(office: Office) -> Bool {
  opaque
  history = office.history
  if not office.is_leader() { return true }
  if not office.is_ordering() {
    return not (history.gives_majority(office.group.members) and office.awaited.is_empty())
      and every member in office.awaited {
        office.group.members.has(member) and member != office.id
      }
  }

  history.has_placed_all(office.group.members)
    and (history.green_count == history.order.size or any member in office.group.members {
      member != office.id and office.stored_by(member) <= history.green_count
    })
}

// The message is meant for an office like this one, and doesn't come too soon for it to be acted
// on.
pub spec fn is_ready_for(office: Office, message: Message) -> Bool {
  history = office.history
  message.group == office.group.number
    and (message.body is :request(_)) == office.is_leader()
    and match message.body {
      :request(:report(theirs)) => office.awaited.has(message.from) or history.keeps(theirs)
      :request(:stored(count)) => office.is_ordering() or count == 0
      :bulletin(:place(position, entry)) => knows(office, :places(position))
        and (position == history.order.size or history.colors.has(entry))
      else => true
    }
}

// The office forgets nothing, except what it knew of a group that it has left.
pub spec fn remembers(before: Office, after: Office) -> Bool {
  opaque
  every fact: Fact {
    if knows(before, fact) and (is_lasting(fact) or after.group.number == before.group.number) {
      knows(after, fact)
    }
  }
}

pub spec fn takes_in(message: Message, after: Office) -> Bool {
  opaque
  every fact: Fact {
    if tells(message, fact) { knows(after, fact) }
  }
}

// The office sends word of all that it newly owes, unless it has just heard that from its leader.
pub spec fn passes_on(before: Office, heard: Message?, after: Office, sent: [Message]) -> Bool {
  opaque
  every fact: Fact {
    not owes(after, fact)
      or (after.group.number == before.group.number and owes(before, fact))
      or (any message in sent { tells(message, fact) })
      or (heard is some(message)
        and message.group == after.group.number
        and not after.is_leader()
        and is_lasting(fact)
        and tells(message, fact))
  }
}

// Requests come from the other members. Bulletins come from a leader that has every report, and a
// place that it proposes is the next one.
pub spec fn fits_its_role(before: Office, after: Office, message: Message) -> Bool {
  opaque
  message.group == after.group.number
    and if after.is_leader() {
      message.body is :bulletin(bulletin)
        and after.awaited.is_empty()
        and (every fact: Fact {
          if is_lasting(fact) and tells(message, fact) { knows(after, fact) }
        })
        and if bulletin is :place(position, _) {
          after.group.number == before.group.number and owes(before, :places(position))
        } else {
          true
        }
    } else {
      message.body is :request(_)
    }
}

// Each of an office's handlers claims this, as part of `has_handled`.
pub spec fn does_its_part(before: Office, heard: Message?, after: Office, sent: [Message]) -> Bool {
  remembers(before, after)
    and (if heard is some(message) and is_ready_for(before, message) {
      takes_in(message, after)
    } else {
      true
    })
    and passes_on(before, heard, after, sent)
    and (every message in sent { fits_its_role(before, after, message) })
    and (not is_caught_up(before) or is_caught_up(after))
}
