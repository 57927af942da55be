// The offices and the links between them. Messages within a group arrive in order, and those that
// are waiting when it changes are lost.
import ./cluster { Cluster, keeps_verdicts }
import ./entry { Content, Entry }
import ./events { Event, record, stays_on_record }
import ./mail { Mail }
import ./office { Office, Output }
import ./office_id { OfficeId }
import ./proofs/delivery
import ./proofs/dividing { has_connected }
import ./proofs/seniority { is_senior }
import ./proofs/settling { chain_length, has_read, longest_chain }
import ./proofs/traffic

pub type Links { pub readonly cluster: Cluster, pub readonly mail: Mail }
  // No message is made up, which is all that the cluster's claims ask of a network.
  claim is_genuine(@cluster, @mail)

  // No message is kept for a group that its reader has left, so the mail doesn't grow with each
  // change of connections.
  claim is_current(@cluster.offices, @mail)

  // No office is left waiting for something that it's owed.
  claim delivery.holds(@cluster.offices, @mail)

  // **Order.** An office's evidence is never passed over by an entry that it registered later.
  claim seniority.holds(@cluster.offices, @mail)
  claim numbers_in_order(@cluster.offices)

pub spec fn numbers_in_order(offices: [Office]) -> Bool {
  opaque
  every office in offices {
    every first: Entry {
      every second: Entry {
        if is_senior(offices, first, second) { office.history.numbers_before(first, second) }
      }
    }
  }
}

pub spec fn is_genuine(cluster: Cluster, mail: Mail) -> Bool {
  opaque
  every id: OfficeId {
    every message in mail.waiting(id) { id < cluster.offices.size and cluster.has_sent(message) }
  }
}

pub spec fn is_current(offices: [Office], mail: Mail) -> Bool {
  opaque
  every id, office in offices {
    every message in mail.waiting(id) { message.group == office.group.number }
  }
}

// Nothing has been registered since `earlier`, every change of color has been recorded, and no
// group has become a majority or stopped being one.
pub spec fn Links.carries_on(
  self,
  earlier: Links,
  earlier_events: [Event],
  events: [Event],
) -> Bool {
  stays_on_record(earlier_events, earlier.cluster.offices, events, @cluster.offices)
    and keeps_verdicts(earlier.cluster.offices, @cluster.offices)
    and every id, office in @cluster.offices {
      office.contents == earlier.cluster.offices[id].contents
    }
}

// Every office has heard of its group, and none has left one without the others hearing of it.
pub spec fn Links.is_divided(self) -> Bool {
  every office in @cluster.offices {
    every member in office.group.members { @number_of(member) == office.group.number }
  }
}

pub spec fn Links.number_of(self, id: OfficeId) -> Size? {
  (try @cluster.offices.get(id)).group.number
}

pub proof fn Links.groups_are_disjoint(self) {
  require @is_divided()
  claim every office in @cluster.offices {
    identical(@cluster.groups.get(office.group.number), office.group) and every other: OfficeId {
      office.group.members.has(other) == (@number_of(other) == office.group.number)
    }
  }
}

pub spec fn Links.has_groups_of(self, earlier: Links) -> Bool {
  @cluster.offices.size == earlier.cluster.offices.size and every id, office in @cluster.offices {
    identical(office.group, earlier.cluster.offices[id].group)
  }
}

pub fn Links.new(office_count: Size) -> Links {
  require office_count > 0
  claim result.is_divided()

  cluster = Cluster(office_count)
  mail = Mail(office_count)
  proof delivery.begins(cluster.offices, mail)
  Links { cluster, mail }
}

pub fn Links.add_office(edit self) {
  proved require @is_divided()
  claim @is_divided() and @cluster.has_added_office(old @cluster)
  claim keeps_verdicts(old @cluster.offices, @cluster.offices)

  spec past = self
  @cluster.add_office()
  @mail.add_inbox()
  proof traffic.gains_office(past, @cluster, @mail)
}

// Records the office's changes of color, and mails its messages. This isn't a method, since the
// claims on Links don't hold from the time that an office acts until its messages are in the mail.
// For the same reason, each caller ends with its own lemma in proofs/traffic.stet.
inline fn dispatch(office: Office, take out: Output, edit mail: Mail, edit events: List<Event>) {
  record(office.id, take out.changes, edit events)
  mail.send(office, take out.messages)
}

pub fn Links.register(edit self, id: OfficeId, content: Content, edit events: List<Event>) {
  proved require @is_divided()
  claim stays_on_record(old events, old @cluster.offices, events, @cluster.offices)
  claim keeps_verdicts(old @cluster.offices, @cluster.offices)
  claim @has_groups_of(old self)
  claim every other, office in @cluster.offices {
    office.contents
      == (old @cluster).offices[other].contents + if other == id { [content] } else { [] }
  }

  spec past = self
  out = @cluster.register(id, content)
  spec sent = out.messages
  dispatch(@cluster.offices[id], out, edit @mail, edit events)
  proof traffic.registers(past, id, sent, @cluster, @mail)
}

// The office reads the first `count` of its messages.
pub fn Links.deliver(edit self, id: OfficeId, count: Size, edit events: List<Event>) {
  proved require @is_divided() and count <= @mail.waiting(id).size
  claim @carries_on(old self, old events, events)
  claim @has_groups_of(old self)
  claim has_read(old @mail, @mail, id, count, longest_chain(old @mail))

  for done in 0..count {
    invariant @carries_on(old self, old events, events)
    invariant @has_groups_of(old self)
    invariant has_read(old @mail, @mail, id, done, longest_chain(old @mail))

    @deliver_next(id, edit events)
  }
}

fn Links.deliver_next(edit self, id: OfficeId, edit events: List<Event>) {
  proved require @is_divided() and not @mail.waiting(id).is_empty()
  claim @has_groups_of(old self)
  claim has_read(old @mail, @mail, id, 1, chain_length((old @mail).waiting(id)[0]))
  claim @carries_on(old self, old events, events)

  spec past = self
  message = @mail.take_next(id)
  spec unread = @mail
  out = @cluster.deliver(id, message.value)
  spec sent = out.messages
  dispatch(@cluster.offices[id], out, edit @mail, edit events)
  proof traffic.reads(past, id, message.value, unread, sent, @cluster, @mail)
}

// Makes these offices a group. The member that's first in the list of offices leads.
pub fn Links.connect(edit self, members: Set<OfficeId>, edit events: List<Event>) {
  claim @carries_on(old self, old events, events)
  claim has_connected(old self, self, members)

  ids = members.keys().sorted()

  // allow(slow-guard): making the group goes through its members anyway
  number = @cluster.announce(ids)
  prove ids.all_distinct(id => id) and every id: OfficeId { ids.has(id) == members.has(id) }
  for at, id in ids {
    invariant every other, office in @cluster.offices {
      if ids[..at].has(other) {
        office.group.number == number
      } else {
        identical(office.group, (old @cluster).offices[other].group)
      }
    }

    invariant @carries_on(old self, old events, events)

    prove not ids[..at].has(id)
    @move(id, number, edit events)
  }
}

fn Links.move(edit self, id: OfficeId, number: Size, edit events: List<Event>) {
  proved require number == @cluster.groups.size - 1
    and @number_of(id) is some(present)
    and present < number
  proved require id == @cluster.groups[number].leader
    or @number_of(@cluster.groups[number].leader) == number
  claim @carries_on(old self, old events, events)
  claim identical(@cluster.groups, (old @cluster).groups)
  claim every other, office in @cluster.offices {
    group = (old @cluster).offices[other].group
    if other == id { office.group.number == number } else { identical(office.group, group) }
  }

  spec past = self
  @mail.discard(id)
  spec unread = @mail
  out = @cluster.notify(id, number)
  spec sent = out.messages
  dispatch(@cluster.offices[id], out, edit @mail, edit events)
  proof traffic.moves(past, id, unread, sent, @cluster, @mail)
}
