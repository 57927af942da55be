// An office's earlier entry stays ahead of its later one, in every history and on every link.
import ../cluster { Cluster }
import ../entry { Entry, precedes }
import ../links { Links, numbers_in_order }
import ../mail { Mail }
import ../office { Message, Office }
import ../office_id { OfficeId }
import ./action { Action, will_know_first }
import ./delivery { is_linked, is_paying }
import ./facts { fits_its_role, is_caught_up }
import ./numbering
import ./origin
import ./sequence { comes_in_order, is_ahead, keeps_in_order, shows_ahead }

// `first` is evidence that has been registered, and `second` has a later serial from the same
// office.
pub spec fn is_senior(offices: [Office], first: Entry, second: Entry) -> Bool {
  first.is_evidence()
    and first.origin == second.origin
    and first.serial < second.serial
    and first.origin < offices.size
    and offices[first.origin].has_registered(first)
}

spec fn is_ahead_at(office: Office, inbox: [Message], first: Entry, second: Entry) -> Bool {
  opaque
  is_ahead(office.history, first, second)
    and will_know_first(office, inbox, :entry(first), :entry(second))
    and every message in inbox { shows_ahead(message, first, second) }
}

spec fn is_ahead_everywhere(offices: [Office], mail: Mail, first: Entry, second: Entry) -> Bool {
  every id, office in offices { is_ahead_at(office, mail.waiting(id), first, second) }
}

pub spec fn holds(offices: [Office], mail: Mail) -> Bool {
  opaque
  every first: Entry {
    every second: Entry {
      if is_senior(offices, first, second) { is_ahead_everywhere(offices, mail, first, second) }
    }
  }
}

pub proof fn gives_numbers(offices: [Office], mail: Mail) {
  require holds(offices, mail)
  claim numbers_in_order(offices)

  prove every id, office in offices {
    every first: Entry {
      every second: Entry {
        if is_senior(offices, first, second) { office.history.numbers_before(first, second) }
      }
    }
  } by {
    prove is_ahead_at(office, mail.waiting(id), first, second)
    numbering.numbers_follow_places(office.history, first, second)
  }
}

pub proof fn gains_office(
  past: [Office],
  past_mail: Mail,
  office: Office,
  now: [Office],
  mail: Mail,
) {
  require holds(past, past_mail), identical(now, past + [office])
  require office.is_new(), office.id == past.size, mail.waiting(office.id).is_empty()
  require every id: OfficeId { identical(mail.waiting(id), past_mail.waiting(id)) }
  claim holds(now, mail) and numbers_in_order(now)

  gives_numbers(now, mail)
}

// An entry that has yet to be registered is nowhere, so it can't be ahead of anything.
proof fn unregistered_is_behind(links: Links, id: OfficeId, first: Entry, second: Entry) {
  spec offices = links.cluster.offices

  require id < offices.size,
    first.is_evidence(),
    first.origin == second.origin,
    second.origin < offices.size,
    not offices[second.origin].has_registered(second)

  claim is_ahead_at(offices[id], links.mail.waiting(id), first, second)

  prove every message in links.mail.waiting(id) { message.body.color_of(second) is none } by {
    prove links.cluster.has_sent(message)
    prove origin.is_backed(offices, message)
  }
}

// A member's order is the start of its leader's, and so is the place that it's told of.
proof fn place_follows_leader(
  cluster: Cluster,
  id: OfficeId,
  message: Message,
  first: Entry,
  second: Entry,
) {
  require id < cluster.offices.size, cluster.has_sent(message)

  spec office = cluster.offices[id]

  require message.group == office.group.number, office.is_ordering()
  require message.body == :bulletin(:place(office.history.order.size, second))
  require cluster.offices.get(office.group.leader) is some(leader)
    and leader.group.number == office.group.number
    and precedes(leader.history.order, first, second)

  claim office.history.order.has(first)

  spec world = cluster.world()
  prove world.is_sound_office(office) and world.is_sound_message(message)
}

proof fn next_comes_in_order(links: Links, id: OfficeId, first: Entry, second: Entry) {
  spec offices = links.cluster.offices
  spec inbox = links.mail.waiting(id)

  require links.is_divided(), id < offices.size, not inbox.is_empty()
  require is_ahead_everywhere(offices, links.mail, first, second)

  claim comes_in_order(offices[id], inbox[0], first, second)

  spec office = offices[id]
  prove is_ahead_at(office, inbox, first, second)
  if inbox[0].group == office.group.number
      and office.is_ordering()
      and inbox[0].body == :bulletin(:place(office.history.order.size, second)) {
    place_follows_leader(links.cluster, id, inbox[0], first, second)
  }
}

// The action is one that the links could have given, and the office kept its entries in order.
pub spec fn is_orderly(past: Links, action: Action) -> Bool {
  action.is_lawful()
    and identical(action.past, past.cluster.offices)
    and identical(action.past_mail, past.mail)
    and (action.heard is none or past.is_divided())
    and (every message in action.mail.waiting(action.id) {
      any had in past.mail.waiting(action.id) { identical(had, message) }
    })
    and action.before().contents.is_prefix_of(action.after().contents)
    and action.after().contents.size <= action.before().contents.size + 1
    and keeps_in_order(action.before(), action.heard, action.after(), action.sent)
}

proof fn was_ahead(past: Links, action: Action, first: Entry, second: Entry) {
  require is_orderly(past, action), is_senior(action.now, first, second)
  claim is_ahead_everywhere(action.past, action.past_mail, first, second)

  if not is_senior(action.past, first, second) {
    prove every id, office in action.past {
      is_ahead_at(office, action.past_mail.waiting(id), first, second)
    } by {
      unregistered_is_behind(past, id, first, second)
    }
  }
}

proof fn stays_ahead_at(past: Links, action: Action, id: OfficeId, first: Entry, second: Entry) {
  require is_orderly(past, action), is_senior(action.now, first, second), id < action.now.size
  claim is_ahead_at(action.now[id], action.mail.waiting(id), first, second)

  spec before = action.before()
  was_ahead(past, action, first, second)
  prove is_ahead_at(before, past.mail.waiting(action.id), first, second) and is_caught_up(before)
  if action.heard is some(message) {
    prove identical(past.mail.waiting(action.id)[0], message)
    next_comes_in_order(past, action.id, first, second)
  }

  prove before.has_registered(second)
    or not action.after().has_registered(second)
    or before.has_registered(first)
  prove every message in action.sent {
    fits_its_role(before, action.after(), message) and shows_ahead(message, first, second)
  }

  prove if is_linked(before, action.past[id]) {
    is_paying(before, action.past[id], past.mail.waiting(id))
  }

  action.keeps_order(id, :entry(first), :entry(second))
}

pub proof fn lasts(past: Links, action: Action) {
  require is_orderly(past, action)
  claim holds(action.now, action.mail) and numbers_in_order(action.now)

  prove every id, office in action.now {
    every first: Entry {
      every second: Entry {
        if is_senior(action.now, first, second) {
          is_ahead_at(office, action.mail.waiting(id), first, second)
        }
      }
    }
  } by {
    stays_ahead_at(past, action, id, first, second)
  }

  gives_numbers(action.now, action.mail)
}
