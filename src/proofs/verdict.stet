// What a group's members know between them says whether it's a majority. Their exchange adds
// nothing to that, so it's what the leader decides, and a majority then places only what keeps it
// one.
import ../cluster { is_intact, is_majority, keeps_verdicts, know_most }
import ../group { Group }
import ../office { Message, Office }
import ../office_id { OfficeId }
import ./agreement
import ./lasting
import ./precedence
import ./step { offered }
import ./transition { Transition, ordering_is_majority }
import ./world { Basis, World }

// The basis is just what these offices know between them.
pub spec fn sums_up(basis: Basis, offices: [Office], members: Set<OfficeId>) -> Bool {
  (every member in members {
    member < offices.size
      and not offices[member].history.is_ahead_of(basis.latest)
      and offices[member].history.green_count <= basis.green_count
  })
    and (any member in members {
      member < offices.size and not basis.latest.is_ahead_of(offices[member].history)
    })
    and any member in members {
      member < offices.size and offices[member].history.green_count >= basis.green_count
    }
}

// A member that has the latest order, and one that has the longest green list.
spec fn most_known(offices: [Office], members: [OfficeId]) -> (OfficeId, OfficeId) {
  opaque

  require not members.is_empty(), every member in members { member < offices.size }
  claim members.has(result.0) and members.has(result.1)
  claim every member in members {
    not offices[member].history.is_ahead_of(offices[result.0].history)
      and offices[member].history.green_count <= offices[result.1].history.green_count
  }

  last = members[members.size - 1]
  if members.size == 1 { return (last, last) }
  (latest, greenest) = most_known(offices, members[..members.size - 1])
  history = offices[last].history
  (
    if history.is_ahead_of(offices[latest].history) { last } else { latest },
    if history.green_count > offices[greenest].history.green_count { last } else { greenest },
  )
}

pub spec fn basis_of(offices: [Office], latest: OfficeId, greenest: OfficeId) -> Basis {
  require latest < offices.size, greenest < offices.size

  Basis { latest: offices[latest].history, green_count: offices[greenest].history.green_count }
}

pub proof fn basis_decides(world: World, members: Set<OfficeId>, basis: Basis) {
  require world.is_sound(),
    world.is_sound_history(basis.latest),
    sums_up(basis, world.offices, members)
  claim is_majority(world.offices, members) == basis.gives_majority(members)

  prove every latest in members {
    if not basis.latest.is_ahead_of(world.offices[latest].history) {
      world.offices[latest].history.order == basis.latest.order
        and world.offices[latest].history.roll.founder_count == world.founder_count
    }
  } by {
    prove world.is_sound_office(world.offices[latest])
  }

  (first, second) = most_known(world.offices, members.keys())
  prove know_most(world.offices, members, first, second)
}

// The longest green list is the start of the latest order.
//
// This and the next two lemmas treat the offices as if they were the next group, whose number would
// be `world.groups.size`. A group's number is a Size, and a World's lists have no limit, so that
// isn't known to fit one. A Cluster's list does, so its size is passed in as `group_count`.
pub proof fn basis_is_true(
  world: World,
  group_count: Size,
  members: Set<OfficeId>,
  latest: OfficeId,
  greenest: OfficeId,
) {
  require group_count == world.groups.size,
    world.is_sound(),
    know_most(world.offices, members, latest, greenest)

  spec basis = basis_of(world.offices, latest, greenest)
  claim world.is_sound_history(basis.latest) and sums_up(basis, world.offices, members)
  claim basis.green() == world.offices[greenest].history.green()
  claim world.is_informed(basis, members, group_count)

  spec green = world.offices[greenest].history
  prove world.is_sound_office(world.offices[latest])
    and world.is_sound_office(world.offices[greenest])
  agreement.histories_agree(world, basis.latest, green)
  prove basis.green() == green.green()
  lasting.finality_lasts(world, world, green.green(), green.era, basis.latest.era)
  prove every member in members { world.outdoes(basis.latest, member, group_count) } by {
    prove world.is_sound_office(world.offices[member])
  }
}

proof fn bases_meet(
  world: World,
  group_count: Size,
  a: Set<OfficeId>,
  ours: Basis,
  b: Set<OfficeId>,
  theirs: Basis,
) {
  require group_count == world.groups.size
  require world.is_sound(),
    world.is_informed(ours, a, group_count),
    world.is_informed(theirs, b, group_count)
  require ours.gives_majority(a), theirs.gives_majority(b)

  claim any member in a { b.has(member) }

  prove every era in 0..group_count {
    if world.is_final_in(ours.green(), era) { ours.green().is_prefix_of(theirs.latest.order) }
  } by {
    agreement.basis_has_final(world, theirs, b, group_count, ours.green(), era)
  }

  prove every era in 0..group_count {
    if world.is_final_in(theirs.green(), era) { theirs.green().is_prefix_of(ours.latest.order) }
  } by {
    agreement.basis_has_final(world, ours, a, group_count, theirs.green(), era)
  }

  agreement.orders_meet(
    world.founder_count, a, ours.latest.order, ours.green_count, b, theirs.latest.order,
    theirs.green_count,
  )
}

pub proof fn majorities_meet(world: World, group_count: Size, a: Set<OfficeId>, b: Set<OfficeId>) {
  require group_count == world.groups.size,
    world.is_sound(),
    is_majority(world.offices, a),
    is_majority(world.offices, b)
  claim any member in a { b.has(member) }

  prove not a.is_empty() and not b.is_empty()

  ours = most_known(world.offices, a.keys())
  theirs = most_known(world.offices, b.keys())
  spec our_basis = basis_of(world.offices, ours.0, ours.1)
  spec their_basis = basis_of(world.offices, theirs.0, theirs.1)
  basis_is_true(world, group_count, a, ours.0, ours.1)
  basis_is_true(world, group_count, b, theirs.0, theirs.1)
  basis_decides(world, a, our_basis)
  basis_decides(world, b, their_basis)
  bases_meet(world, group_count, a, our_basis, b, their_basis)
}

// Once a group has begun to order entries, its leader has the latest order.
pub proof fn ordering_group_is_majority(world: World, group: Group) {
  require world.is_sound(), is_intact(world.offices, group), world.has_begun_ordering(group.number)
  claim world.offices[group.leader].is_ordering() and is_majority(world.offices, group.members)

  spec leader = world.offices[group.leader]
  prove world.is_sound_office(leader) and world.is_sound_basis(group.number)
  ordering_is_majority(world, leader)
  prove every member in group.members {
    not world.offices[member].history.is_ahead_of(leader.history)
  } by {
    prove world.is_sound_office(world.offices[member])
  }

  greenest = most_known(world.offices, group.members.keys()).1
  spec basis = basis_of(world.offices, group.leader, greenest)
  basis_decides(world, group.members, basis)
}

// Until its group is ordering, a member has only what it brought and what its leader has.
spec fn only_follows(world: World, office: Office) -> Bool {
  opaque
  history = office.history
  office.is_leader()
    or world.has_begun_ordering(office.group.number)
    or (world.arrivals.get((office.group.number, office.id)) is some(brought)
      and world.offices.get(office.group.leader) is some(leader)
      and not (history.is_ahead_of(brought) and history.is_ahead_of(leader.history))
      and history.green_count <= max(brought.green_count, leader.history.green_count))
}

pub spec fn holds(world: World) -> Bool {
  opaque
  every office in world.offices { only_follows(world, office) }
}

pub proof fn lasts(transition: Transition) {
  require transition.is_lawful(),
    holds(transition.past),
    lasting.leads_to(transition.past, transition.now())
  claim holds(transition.now())

  spec now = transition.now()
  transition.starts_soundly()
  prove only_follows(transition.past, transition.before)
  if transition.heard is some(message) { prove transition.past.is_sound_message(message) }
  prove only_follows(now, transition.after)
  prove every id, office in transition.past.offices {
    if id != transition.after.id { only_follows(now, office) }
  } by {
    prove only_follows(transition.past, office)
  }
}

pub proof fn lasts_while_idle(past: World, now: World) {
  require holds(past), lasting.has_only_grown(past, now), now.is_well_formed()
  claim holds(now)
}

// A leader that has every report, and isn't ordering, knows all that its members do.
pub proof fn leader_decides(world: World, sent: [Message], group: Group) {
  require world.is_sound(),
    holds(world),
    precedence.holds(world, sent),
    is_intact(world.offices, group)

  spec leader = world.offices[group.leader]

  require leader.awaited.is_empty()

  claim is_majority(world.offices, group.members) == leader.history.gives_majority(group.members)
  claim leader.is_ordering() == world.has_begun_ordering(group.number)

  prove world.is_sound_office(leader)
  if world.has_begun_ordering(group.number) {
    ordering_group_is_majority(world, group)
    ordering_is_majority(world, leader)
  } else {
    prove precedence.has_gathered(world, leader)
    prove every member in group.members { only_follows(world, world.offices[member]) }
    basis_decides(world, group.members, basis_of(world.offices, group.leader, group.leader))
  }
}

// What the office is offered, a member of its group knows.
proof fn offer_is_known(transition: Transition, sent: [Message], group: Group) {
  require transition.is_lawful(),
    transition.was_sent_in(sent),
    precedence.holds(transition.past, sent)
  require identical(transition.before.group, group)
  claim if offered(transition.before, transition.heard) is some(theirs)
      and transition.heard is some(message) {
    group.members.has(message.from)
      and message.from < transition.past.offices.size
      and not theirs.is_ahead_of(transition.past.offices[message.from].history)
      and theirs.green_count <= transition.past.offices[message.from].history.green_count
  }

  if transition.heard is some(message) {
    prove transition.past.is_sound_message(message)
      and precedence.is_true_report(transition.past, message)
  }
}

proof fn era_begins_in_majority(transition: Transition, sent: [Message], group: Group) {
  spec past = transition.past

  require transition.is_lawful(),
    transition.was_sent_in(sent),
    precedence.holds(past, sent),
    holds(past)
  require transition.now().is_sound(), transition.begins_era(), is_intact(past.offices, group)
  require identical(transition.after.group, group)

  claim is_majority(past.offices, group.members)

  transition.starts_soundly()
  prove identical(transition.before.group, group)
  offer_is_known(transition, sent, group)
  prove precedence.has_gathered(past, transition.before)
    and transition.now().is_sound_basis(group.number)
  if transition.heard is some(message) { prove precedence.is_true_report(past, message) }
  spec basis = transition.basis()
  prove every member in group.members {
    not past.offices[member].history.is_ahead_of(basis.latest)
      and past.offices[member].history.green_count <= basis.green_count
  } by {
    prove only_follows(past, past.offices[member])
  }

  basis_decides(past, group.members, basis)
}

proof fn exchange_adds_nothing(transition: Transition, sent: [Message], group: Group) {
  spec past = transition.past
  spec now = transition.now()

  require transition.is_lawful(), transition.was_sent_in(sent), precedence.holds(past, sent)
  require now.is_sound(), lasting.leads_to(past, now), not now.has_begun_ordering(group.number)
  require is_intact(past.offices, group), is_intact(now.offices, group)

  claim is_majority(now.offices, group.members) == is_majority(past.offices, group.members)

  (latest, greenest) = most_known(past.offices, group.members.keys())
  spec basis = basis_of(past.offices, latest, greenest)
  prove past.is_sound_office(past.offices[latest])
  if group.members.has(transition.after.id) {
    offer_is_known(transition, sent, group)
    prove now.is_sound_office(transition.after)
    prove not transition.after.is_ordering()
    if transition.heard is some(message) { prove past.is_sound_message(message) }
    prove not transition.after.history.is_ahead_of(basis.latest)
      and transition.after.history.green_count <= basis.green_count
  }

  prove sums_up(basis, now.offices, group.members)
  lasting.history_stays_sound(past, now, basis.latest)
  basis_decides(past, group.members, basis)
  basis_decides(now, group.members, basis)
}

pub proof fn transition_keeps_verdicts(transition: Transition, sent: [Message]) {
  spec past = transition.past
  spec now = transition.now()

  require transition.is_lawful(),
    transition.was_sent_in(sent),
    precedence.holds(past, sent),
    holds(past)
  require now.is_sound(), lasting.leads_to(past, now)

  claim keeps_verdicts(past.offices, now.offices)

  prove every group: Group {
    if is_intact(past.offices, group) and is_intact(now.offices, group) {
      is_majority(now.offices, group.members) == is_majority(past.offices, group.members)
    }
  } by {
    if not now.has_begun_ordering(group.number) {
      exchange_adds_nothing(transition, sent, group)
    } else {
      ordering_group_is_majority(now, group)
      if not past.has_begun_ordering(group.number) {
        era_begins_in_majority(transition, sent, group)
      }
    }
  }
}

pub proof fn newcomer_keeps_verdicts(before: [Office], office: Office) {
  claim keeps_verdicts(before, before + [office])
}
