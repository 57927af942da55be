// The invariant that makes a group catch up: whatever an office owes another, that one knows
// already or has waiting in its inbox. So when the messages run out, each knows all that the other
// does.
import ../mail { Mail, writes_to }
import ../office { Message, Office }
import ../office_id { OfficeId }
import ./action { Action, will_know, will_know_first }
import ./facts { Fact, fits_its_role, is_caught_up, is_lasting, knows, owes, tells }

// No message is from a group that its reader has yet to join. One from its own group is of the kind
// that it acts on, and a bulletin has no news for the leader.
pub spec fn is_addressed(offices: [Office], reader: Office, message: Message) -> Bool {
  opaque
  message.group < reader.group.number
    or (message.group == reader.group.number
      and (message.body is :request(_)) == reader.is_leader()
      and (reader.is_leader()
        or (reader.group.leader < offices.size and every fact: Fact {
          if is_lasting(fact) and tells(message, fact) { knows(offices[reader.group.leader], fact) }
        })))
}

pub spec fn is_linked(sender: Office, reader: Office) -> Bool {
  sender.group.number == reader.group.number and writes_to(sender, reader.id)
}

pub spec fn is_paying(sender: Office, reader: Office, inbox: [Message]) -> Bool {
  opaque
  every fact: Fact {
    if owes(sender, fact) { will_know(reader, inbox, fact) }
  }
}

// No place will come too soon for the office to store it.
spec fn has_no_gap(office: Office, inbox: [Message]) -> Bool {
  opaque
  every position: Size {
    will_know_first(office, inbox, :places(position), :places(position + 1))
  }
}

pub spec fn holds(offices: [Office], mail: Mail) -> Bool {
  opaque
  every id, office in offices {
    inbox = mail.waiting(id)
    is_caught_up(office)
      and office.group.leader < offices.size
      and offices[office.group.leader].group.number >= office.group.number
      and (every message in inbox { is_addressed(offices, office, message) })
      and has_no_gap(office, inbox)
      and every sender in offices {
        if is_linked(sender, office) { is_paying(sender, office, inbox) }
      }
  }
}

pub proof fn begins(offices: [Office], mail: Mail) {
  require every id: OfficeId { mail.waiting(id).is_empty() }
  require every office in offices {
    office.is_new() and office.group.number == 0 and office.group.leader < offices.size
  }

  claim holds(offices, mail)
}

// A new office is linked to nobody.
pub proof fn gains_office(past: [Office], past_mail: Mail, office: Office, mail: Mail) {
  require holds(past, past_mail), mail.waiting(office.id).is_empty()
  require every id: OfficeId { identical(mail.waiting(id), past_mail.waiting(id)) }
  require office.is_new(), office.id == past.size, office.is_leader()
  require not office.history.gives_majority(office.group.members)
  require every other in past { other.group.number < office.group.number }
  claim holds(past + [office], mail)

  spec now = past + [office]
  prove is_caught_up(office) and has_no_gap(office, mail.waiting(office.id))
  prove every id, other in past {
    every message in mail.waiting(id) { is_addressed(now, other, message) }
  } by {
    prove is_addressed(past, other, message)
  }
}

// What an office needs to know for its next message, it knows by now.
pub proof fn next_is_in_time(offices: [Office], mail: Mail, id: OfficeId) {
  require holds(offices, mail), id < offices.size, not mail.waiting(id).is_empty()

  spec office = offices[id]
  spec message = mail.waiting(id)[0]
  claim if message.group == office.group.number {
    (message.body is :request(_)) == office.is_leader()
      and if message.body is :bulletin(:place(position, _)) {
        knows(office, :places(position))
      } else {
        true
      }
  }
}

proof fn stays_addressed(action: Action, id: OfficeId) {
  require action.is_lawful(), holds(action.past, action.past_mail), id < action.past.size
  claim every message in action.mail.waiting(id) {
    is_addressed(action.now, action.now[id], message)
  }

  prove every message in action.past_mail.waiting(id) {
    if id != action.id or not action.has_moved() {
      is_addressed(action.now, action.now[id], message)
    }
  } by {
    prove is_addressed(action.past, action.past[id], message)
  }

  if id != action.id and writes_to(action.after(), id) {
    prove every message in action.sent { is_addressed(action.now, action.now[id], message) } by {
      prove fits_its_role(action.before(), action.after(), message)
      prove action.now[id].group.number >= action.after().group.number
    }
  }
}

proof fn leaves_no_gap(action: Action, id: OfficeId) {
  require action.is_lawful(), holds(action.past, action.past_mail), id < action.past.size
  claim has_no_gap(action.now[id], action.mail.waiting(id))

  prove if is_linked(action.before(), action.past[id]) {
    is_paying(action.before(), action.past[id], action.past_mail.waiting(id))
  }

  prove every position: Size {
    will_know_first(
      action.now[id],
      action.mail.waiting(id),
      :places(position),
      :places(position + 1),
    )
  } by {
    action.keeps_order(id, :places(position), :places(position + 1))
  }
}

// The office that acted has sent word of all that it newly owes.
proof fn actor_pays(action: Action, id: OfficeId, fact: Fact) {
  require action.is_lawful(), holds(action.past, action.past_mail), id < action.past.size
  require is_linked(action.after(), action.now[id]), owes(action.after(), fact)
  claim will_know(action.now[id], action.mail.waiting(id), fact)

  prove id != action.id

  if not action.has_moved() and owes(action.before(), fact) {
    prove is_paying(action.before(), action.past[id], action.past_mail.waiting(id))
    action.loses_nothing(id, fact)
  } else if action.sent.first_where(message => tells(message, fact)) is some(message) {
    // It has just sent word.
    prove fits_its_role(action.before(), action.after(), message)
  } else if action.heard is some(message) {
    // It has just heard this from the leader, which knew it.
    prove is_addressed(action.past, action.before(), message)
  }
}

// An office that has just joined is owed nothing, since the leader is first to join and awaits it.
proof fn other_pays(action: Action, sender: OfficeId, id: OfficeId, fact: Fact) {
  require action.is_lawful(), holds(action.past, action.past_mail), id < action.past.size
  require sender < action.past.size, sender != action.id
  require is_linked(action.now[sender], action.now[id]), owes(action.now[sender], fact)
  claim will_know(action.now[id], action.mail.waiting(id), fact)

  prove id != action.id or not action.has_moved()
  prove is_paying(action.past[sender], action.past[id], action.past_mail.waiting(id))

  action.loses_nothing(id, fact)
}

proof fn keeps_paying(action: Action, sender: OfficeId, id: OfficeId) {
  require action.is_lawful(), holds(action.past, action.past_mail), id < action.past.size
  require sender < action.past.size, is_linked(action.now[sender], action.now[id])
  claim is_paying(action.now[sender], action.now[id], action.mail.waiting(id))

  prove every fact: Fact {
    if owes(action.now[sender], fact) { will_know(action.now[id], action.mail.waiting(id), fact) }
  } by {
    if sender == action.id {
      actor_pays(action, id, fact)
    } else {
      other_pays(action, sender, id, fact)
    }
  }
}

pub proof fn lasts(action: Action) {
  require action.is_lawful(), holds(action.past, action.past_mail)
  claim holds(action.now, action.mail)

  prove every id, office in action.now {
    has_no_gap(office, action.mail.waiting(id))
      and every message in action.mail.waiting(id) { is_addressed(action.now, office, message) }
  } by {
    stays_addressed(action, id)
    leaves_no_gap(action, id)
  }

  prove every id, office in action.now {
    every from, sender in action.now {
      if is_linked(sender, office) { is_paying(sender, office, action.mail.waiting(id)) }
    }
  } by {
    keeps_paying(action, from, id)
  }
}
