// Each of the three things that the links have an office do is a lawful action, and keeps their
// claims. So does adding an office.
import ../cluster { Cluster }
import ../links { Links, is_current, is_genuine, numbers_in_order }
import ../mail { Mail, writes_to }
import ../office { Message }
import ../office_id { OfficeId }
import ./action { Action }
import ./delivery
import ./facts { fits_its_role }
import ./seniority

// These are the claims on Links.
spec fn is_sound(cluster: Cluster, mail: Mail) -> Bool {
  is_genuine(cluster, mail)
    and is_current(cluster.offices, mail)
    and delivery.holds(cluster.offices, mail)
    and seniority.holds(cluster.offices, mail)
    and numbers_in_order(cluster.offices)
}

// What's sent goes to offices in the sender's group.
spec fn sends_within_group(action: Action) -> Bool {
  require action.id < action.now.size

  every id, office in action.now {
    action.sent.is_empty()
      or not writes_to(action.after(), id)
      or office.group.number == action.after().group.number
  }
}

proof fn stays_current(action: Action) {
  require action.is_lawful(), is_current(action.past, action.past_mail), sends_within_group(action)
  claim is_current(action.now, action.mail)

  prove every message in action.sent { message.group == action.after().group.number }
}

// What `registers`, `reads` and `moves` share. Each of those only has to show that its action is an
// orderly one, and so begins by saying that both clusters are well placed. `unread` is the mail
// after the office has read or lost any, and before it has sent its own.
proof fn stays_sound(
  past: Links,
  id: OfficeId,
  heard: Message?,
  unread: Mail,
  sent: List<Message>,
  cluster: Cluster,
  mail: Mail,
) {
  require cluster.has_acted(past.cluster, id, heard, sent), unread.has_only_lost(past.mail, id)
  require mail.has_sent(unread, cluster.offices[id], sent)

  spec taken = Action.of(past, id, heard, sent, cluster, mail)

  require seniority.is_orderly(past, taken), sends_within_group(taken)

  claim is_sound(cluster, mail)

  prove is_genuine(cluster, unread)
  prove is_genuine(cluster, mail)
  stays_current(taken)
  delivery.lasts(taken)
  seniority.lasts(past, taken)
}

pub proof fn registers(
  past: Links,
  id: OfficeId,
  sent: List<Message>,
  cluster: Cluster,
  mail: Mail,
) {
  require cluster.has_acted(past.cluster, id, none, sent)
  require identical(cluster.offices[id].group, past.cluster.offices[id].group)
  require mail.has_sent(past.mail, cluster.offices[id], sent), past.is_divided()
  claim is_sound(cluster, mail)

  action.cluster_is_well_placed(past.cluster)
  action.cluster_is_well_placed(cluster)
  stays_sound(past, id, none, past.mail, sent, cluster, mail)
}

pub proof fn reads(
  past: Links,
  id: OfficeId,
  message: Message,
  unread: Mail,
  sent: List<Message>,
  cluster: Cluster,
  mail: Mail,
) {
  require cluster.has_acted(past.cluster, id, message, sent),
    unread.has_taken(past.mail, id, message)
  require identical(cluster.offices[id].group, past.cluster.offices[id].group)
  require mail.has_sent(unread, cluster.offices[id], sent), past.is_divided()
  claim is_sound(cluster, mail)

  action.cluster_is_well_placed(past.cluster)
  action.cluster_is_well_placed(cluster)
  if message.group == past.cluster.offices[id].group.number {
    delivery.next_is_in_time(past.cluster.offices, past.mail, id)
    action.is_ready_if_in_time(past.cluster, id, message)
  }

  stays_sound(past, id, message, unread, sent, cluster, mail)
}

pub proof fn moves(
  past: Links,
  id: OfficeId,
  unread: Mail,
  sent: List<Message>,
  cluster: Cluster,
  mail: Mail,
) {
  require cluster.has_acted(past.cluster, id, none, sent), unread.differs_only_at(past.mail, id)
  require unread.waiting(id).is_empty()

  spec group = cluster.offices[id].group

  require group.number > past.cluster.offices[id].group.number
  require group.number == cluster.groups.size - 1
  require id == group.leader or past.number_of(group.leader) == group.number
  require mail.has_sent(unread, cluster.offices[id], sent)

  claim is_sound(cluster, mail)

  action.cluster_is_well_placed(past.cluster)
  action.cluster_is_well_placed(cluster)
  prove not writes_to(cluster.offices[id], id)
  prove every office in cluster.offices { office.group.number <= group.number }
  if not sent.is_empty() {
    prove fits_its_role(past.cluster.offices[id], cluster.offices[id], sent[0])
  }

  stays_sound(past, id, none, unread, sent, cluster, mail)
}

pub proof fn gains_office(past: Links, cluster: Cluster, mail: Mail) {
  require cluster.has_added_office(past.cluster)
  require every id: OfficeId { identical(mail.waiting(id), past.mail.waiting(id)) }
  claim is_sound(cluster, mail)

  spec id = past.cluster.offices.size
  spec office = cluster.offices[id]
  prove identical(cluster.offices, past.cluster.offices + [office])
  prove every other in past.cluster.offices { other.group.number < office.group.number }
  prove is_genuine(cluster, mail)
  delivery.gains_office(past.cluster.offices, past.mail, office, mail)
  seniority.gains_office(past.cluster.offices, past.mail, office, cluster.offices, mail)
}
