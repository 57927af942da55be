// Every entry was registered by the office that it names, since a message mentions only entries
// that its sender has, and an office takes in only those that it registers or is told of.
import ../cluster { all_are_registered }
import ../color { progress }
import ../entry { Entry }
import ../office { Message, Office }
import ./transition { Transition }

// The sender still has every entry that the message mentions, in that color or a later one.
pub spec fn is_backed(offices: [Office], message: Message) -> Bool {
  opaque
  message.from < offices.size and every entry: Entry {
    progress(message.body.color_of(entry))
      <= progress(offices[message.from].history.colors.get(entry))
  }
}

pub spec fn holds(offices: [Office], sent: [Message]) -> Bool {
  opaque
  all_are_registered(offices) and every message in sent { is_backed(offices, message) }
}

pub proof fn lasts(transition: Transition, sent: [Message]) {
  require transition.is_lawful(), transition.was_sent_in(sent), holds(transition.past.offices, sent)
  claim holds(transition.now().offices, sent + transition.sent)

  spec now = transition.now().offices
  prove every message in sent { is_backed(now, message) }
  prove every message in transition.sent { is_backed(now, message) }
  if transition.heard is some(message) { prove is_backed(transition.past.offices, message) }
  prove every entry: Entry {
    if entry.origin < now.size and transition.past.offices[entry.origin].has_registered(entry) {
      now[entry.origin].has_registered(entry)
    }
  }

  prove every entry, _ in transition.after.history.colors {
    entry.origin < now.size and now[entry.origin].has_registered(entry)
  }

  prove all_are_registered(now)
}
