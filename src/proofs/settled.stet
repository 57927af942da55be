// What the invariant in delivery.stet comes to once no message is left.
import ../cluster { is_intact, is_majority }
import ../entry { Entry }
import ../links { Links }
import ../network { is_all_green, is_settled }
import ../office { Office }
import ../office_id { OfficeId }
import ./action
import ./delivery { is_linked, is_paying }
import ./facts { Fact, is_caught_up, knows, owes }
import ./numbering
import ./verdict

spec fn has_paid(sender: Office, reader: Office) -> Bool {
  every fact: Fact {
    if owes(sender, fact) { knows(reader, fact) }
  }
}

// Each other member has paid the leader, and been paid by it.
spec fn is_quiet(offices: [Office], leader: Office) -> Bool {
  leader.is_leader() and is_caught_up(leader) and every member in leader.group.members {
    member < offices.size
      and offices[member].id == member
      and identical(offices[member].group, leader.group)
      and if member == leader.id {
        identical(offices[member], leader)
      } else {
        has_paid(offices[member], leader) and has_paid(leader, offices[member])
      }
  }
}

proof fn no_mail_is_quiet(links: Links, id: OfficeId) {
  spec offices = links.cluster.offices

  require links.is_divided(), links.mail.is_empty(), id < offices.size

  claim is_quiet(offices, offices[offices[id].group.leader])

  action.cluster_is_well_placed(links.cluster)
  prove every sender in offices {
    every at, reader in offices {
      if is_linked(sender, reader) { has_paid(sender, reader) }
    }
  } by {
    prove is_paying(sender, reader, links.mail.waiting(at))
  }
}

proof fn exchange_is_over(offices: [Office], leader: Office) {
  require is_quiet(offices, leader)
  claim leader.awaited.is_empty()

  prove every member in leader.group.members {
    member == leader.id or knows(leader, :reported(member))
  } by {
    prove member == leader.id or owes(offices[member], :reported(member))
  }
}

proof fn majority_is_green(offices: [Office], leader: Office) {
  require is_quiet(offices, leader), leader.is_ordering()
  claim is_all_green(leader.history, leader.group.members)

  // A leader owes nothing until it has every report.
  exchange_is_over(offices, leader)
  spec count = leader.history.order.size
  prove every member in leader.group.members {
    if member != leader.id { count <= leader.stored_by(member) }
  } by {
    prove owes(offices[member], :stored(member, count))
  }

  // Every member has stored the whole order, and the leader has acted on that.
  prove leader.history.green_count == count
}

proof fn has_paid_colors(sender: Office, reader: Office) {
  require has_paid(sender, reader), not sender.is_leader() or sender.awaited.is_empty()
  claim sender.history.green_count <= reader.history.green_count
  claim every entry, color in sender.history.colors {
    knows(reader, :entry(entry)) and (color != :yellow or knows(reader, :yellow(entry)))
  }

  prove owes(sender, :green_places(sender.history.green_count))
}

proof fn follows_its_leader(links: Links, id: OfficeId) {
  spec offices = links.cluster.offices

  require links.is_divided(), links.mail.is_empty(), id < offices.size

  spec ours = offices[id].history
  spec leader = offices[offices[id].group.leader]
  claim every entry: Entry { ours.colors.get(entry) == leader.history.colors.get(entry) }
  claim if is_majority(offices, leader.group.members) { is_all_green(ours, leader.group.members) }

  action.cluster_is_well_placed(links.cluster)
  no_mail_is_quiet(links, id)
  prove identical(offices[id].group, leader.group)
  exchange_is_over(offices, leader)
  prove is_intact(offices, leader.group)
  verdict.leader_decides(links.cluster.world(), links.cluster.ledger.sent, leader.group)
  if leader.is_ordering() { majority_is_green(offices, leader) }
  if id != leader.id {
    has_paid_colors(offices[id], leader)
    has_paid_colors(leader, offices[id])
    prove ours.green() == leader.history.green()
    numbering.numbers_agree(ours, leader.history)
    prove links.cluster.world().is_sound_office(offices[id])
      and links.cluster.world().is_sound_office(leader)
    prove ours.roll.founder_count == leader.history.roll.founder_count
  }
}

pub proof fn no_mail_is_settled(links: Links) {
  spec offices = links.cluster.offices

  require links.is_divided(), links.mail.is_empty()

  claim is_settled(offices)

  prove every id, office in offices {
    (not is_majority(offices, office.group.members)
        or is_all_green(office.history, office.group.members))
      and every entry: Entry {
        office.history.colors.get(entry) == offices[office.group.leader].history.colors.get(entry)
      }
  } by {
    follows_its_leader(links, id)
    links.groups_are_disjoint()
  }
}
