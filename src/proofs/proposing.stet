// A majority's leader follows the rules when it takes in a new entry, however many places that
// gives.
import ../entry { Entry }
import ../history { History }
import ../office { Message, Office }
import ./facts { does_its_part, fits_its_role, is_caught_up, passes_on, remembers, takes_in }
import ./sequence { keeps_in_order, stays_ahead }
import ./step { has_confirmed, is_step }

// The leader has made final each place of `proposed` that all the others have stored.
pub spec fn has_finalized(proposed: History, after: Office) -> Bool {
  history = after.history
  history.keeps(proposed)
    and stays_ahead(proposed, history)
    and history.order == proposed.order
    and history.era == proposed.era
    and (every entry: Entry {
      history.green().has(entry) or history.colors.get(entry) == proposed.colors.get(entry)
    })
    and (history.green_count == proposed.green_count or has_confirmed(after, history.green_count))
    and (history.green_count == history.order.size or any member in after.group.members {
      member != after.id and after.stored_by(member) <= history.green_count
    })
}

spec fn has_told(
  before: Office,
  entry: Entry,
  proposed: History,
  after: Office,
  sent: [Message],
) -> Bool {
  position = before.history.order.size
  count = after.history.green_count
  sent.size == 1 + Int(count > proposed.green_count)
    and (every message in sent {
      message.from == after.id and message.group == after.group.number
    })
    and (sent.size == 1 or sent[1].body == :bulletin(:finalize(count)))
    and match sent[0].body {
      :bulletin(:share(named)) => named == entry and proposed.order.size == position
      :bulletin(:place(at, named)) =>
        named == entry and at == position and proposed.order.size == position + 1
      :bulletin(:merged(history)) => identical(history, proposed)
      else => false
    }
}

pub spec fn is_submission(message: Message, leader: Office, entry: Entry) -> Bool {
  message.group == leader.group.number and message.body == :request(:submit(entry))
}

// The leader has heard the entry's submission, or else registered it itself.
spec fn brings(before: Office, heard: Message?, entry: Entry, after: Office) -> Bool {
  if heard is some(message) {
    is_submission(message, before, entry) and after.contents == before.contents
  } else {
    after.contents == before.contents + [entry.content]
      and entry.origin == before.id
      and entry.serial == after.contents.size
  }
}

pub spec fn has_proposed_as(
  before: Office,
  entry: Entry,
  proposed: History,
  after: Office,
  sent: [Message],
) -> Bool {
  opaque
  before.is_leader()
    and before.is_ordering()
    and not before.history.colors.has(entry)
    and after.id == before.id
    and identical(after.group, before.group)
    and identical(after.awaited, before.awaited)
    and identical(after.stored, before.stored)
    and proposed.has_taken_in(before.history, entry, before.group.members)
    and has_finalized(proposed, after)
    and has_told(before, entry, proposed, after, sent)
}

proof fn follows_the_rules_as(
  before: Office,
  heard: Message?,
  entry: Entry,
  proposed: History,
  after: Office,
  sent: [Message],
) {
  require has_proposed_as(before, entry, proposed, after, sent), brings(before, heard, entry, after)
  claim is_step(before, heard, after, sent)
  claim does_its_part(before, heard, after, sent) by {
    prove remembers(before, after)
    if heard is some(message) { prove takes_in(message, after) }
    prove passes_on(before, heard, after, sent)
    prove every message in sent { fits_its_role(before, after, message) }
    prove not is_caught_up(before) or is_caught_up(after)
  }

  claim keeps_in_order(before, heard, after, sent)
}

pub spec fn has_proposed(before: Office, entry: Entry, after: Office, sent: [Message]) -> Bool {
  opaque
  any proposed: History { has_proposed_as(before, entry, proposed, after, sent) }
}

pub proof fn follows_the_rules(
  before: Office,
  heard: Message?,
  entry: Entry,
  decided: Office,
  after: Office,
  sent: [Message],
) {
  require has_proposed(before, entry, decided, sent), brings(before, heard, entry, after)
  require after.id == decided.id,
    identical(after.group, decided.group),
    identical(after.history, decided.history)
  require identical(after.awaited, decided.awaited), identical(after.stored, decided.stored)
  claim is_step(before, heard, after, sent) and does_its_part(before, heard, after, sent)
  claim keeps_in_order(before, heard, after, sent)

  prove every proposed: History {
    if has_proposed_as(before, entry, proposed, decided, sent) {
      is_step(before, heard, after, sent)
        and does_its_part(before, heard, after, sent)
        and keeps_in_order(before, heard, after, sent)
    }
  } by {
    follows_the_rules_as(before, heard, entry, proposed, after, sent)
  }
}
