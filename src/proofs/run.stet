// The induction over a whole run: the invariant holds at the start, lasts, and implies the rules.
import ../cluster {
  all_agree, keeps_verdicts, minorities_keep_red, numbers_yellow_first, only_majorities_assign,
  only_majorities_order,
}
import ../group { Group }
import ../office { Message, Office }
import ./agreement
import ./lasting
import ./origin
import ./precedence
import ./transition { Transition, ordering_is_majority }
import ./verdict
import ./world { Basis, World }
import ./yellow

// Any message that was ever sent may yet arrive, so they all have to stay sound.
pub spec fn is_sound_run(world: World, sent: [Message]) -> Bool {
  opaque
  world.is_sound()
    and (every message in sent { world.is_sound_message(message) })
    and origin.holds(world.offices, sent)
    and yellow.holds(world, sent)
    and precedence.holds(world, sent)
    and verdict.holds(world)
    and numbers_yellow_first(world)
    and only_majorities_order(world.offices)
}

pub proof fn begins(world: World) {
  require world.is_well_formed(),
    world.holdings.is_empty(),
    world.arrivals.is_empty(),
    world.groups.size == 1,
    world.founder_count == world.offices.size,
    world.offices.size > 0,
    identical(world.bases, SpecMap<Size, Basis>()
      .with_entry(0, Basis { latest: world.offices[0].history, green_count: 0 })),
    world.offices[0].history.gives_majority(world.groups[0].members)
  require every office in world.offices {
    identical(office.group, world.groups[0])
      and office.history.colors.is_empty()
      and office.history.roll.founder_count == world.founder_count
      and office.stored.is_empty()
  }

  claim is_sound_run(world, [])

  prove world.proposal(0) == world.offices[0].history.order
  prove every number: Size { world.is_sound_basis(number) }
  prove world.is_sound()

  soundness_gives_majorities(world)
}

proof fn soundness_gives_majorities(world: World) {
  require world.is_sound()
  claim only_majorities_order(world.offices)

  prove every office in world.offices {
    if office.is_ordering() { office.history.gives_majority(office.group.members) }
  } by {
    ordering_is_majority(world, office)
  }
}

proof fn messages_stay_sound(past: World, now: World, sent: [Message]) {
  require lasting.leads_to(past, now), every message in sent { past.is_sound_message(message) }
  claim every message in sent { now.is_sound_message(message) } by {
    lasting.message_stays_sound(past, now, message)
  }
}

pub proof fn gains_group(past: World, sent: [Message], group: Group) {
  require is_sound_run(past, sent),
    group.number == past.groups.size,
    every member in group.members { member < past.offices.size }

  spec now = World { ..past, groups: past.groups + [group] }
  claim is_sound_run(now, sent)

  lasts_while_idle(past, now, sent)
}

// A new office knows nothing, and is alone in a new group.
pub proof fn gains_office(past: World, sent: [Message], office: Office) {
  require is_sound_run(past, sent), office.is_new(), office.id == past.offices.size
  require office.history.roll.founder_count == past.founder_count,
    office.group.number == past.groups.size
  require every member in office.group.members { member == office.id }

  spec now = World {
    ..past,
    offices: past.offices + [office],
    groups: past.groups + [office.group],
  }

  claim is_sound_run(now, sent) and all_agree(now.offices)

  prove past.is_sound_basis(0) and not past.has_begun_ordering(past.groups.size)
  prove now.is_final_in([], 0)
  prove office.history.green() == []
  prove now.is_sound_office(office)
  lasts_while_idle(past, now, sent)
  soundness_gives_agreement(now)
}

// No office has acted, though there may be new groups and offices.
proof fn lasts_while_idle(past: World, now: World, sent: [Message]) {
  require is_sound_run(past, sent), now.is_well_formed(), lasting.has_only_grown(past, now)
  require every id in past.offices.size..now.offices.size { now.is_sound_office(now.offices[id]) }
  claim is_sound_run(now, sent)

  prove lasting.leads_to(past, now)

  messages_stay_sound(past, now, sent)
  yellow.interruptions_last(past, now)
  prove every office in past.offices { now.is_sound_office(office) } by {
    lasting.office_stays_sound(past, now, office)
  }

  prove every number: Size { now.is_sound_basis(number) } by {
    prove past.is_sound_basis(number)
    if past.has_begun_ordering(number) { lasting.basis_stays_sound(past, now, number) }
  }

  prove now.has_sound_holdings()
  prove now.is_sound()
  prove origin.holds(now.offices, sent)
  prove yellow.holds(now, sent)
  verdict.lasts_while_idle(past, now)
  precedence.lasts_while_idle(past, now, sent)
  precedence.gives_numbers(now, sent)
  soundness_gives_majorities(now)
}

proof fn soundness_gives_agreement(world: World) {
  require world.is_sound()
  claim all_agree(world.offices)

  prove every a in world.offices {
    every b in world.offices {
      if a.history.green_count <= b.history.green_count {
        a.history.green().is_prefix_of(b.history.green())
      }
    }
  } by {
    agreement.histories_agree(world, a.history, b.history)
  }
}

// A minority's green entries are its own from before, or those of the office that it heard from.
proof fn minority_only_learns(transition: Transition) {
  spec now = transition.now()

  require transition.is_lawful(), now.is_sound(), all_agree(now.offices)

  claim only_majorities_assign(transition.past.offices, now.offices)

  spec green = transition.after.history.green()
  if not transition.after.is_ordering() {
    if green.size == transition.before.history.green_count {
      // It has gained none.
      prove green.is_prefix_of(transition.before.history.green())
    } else if transition.heard is some(message) {
      // A minority's only other source is a history, whose sender had all of its green entries.
      prove green.is_prefix_of(transition.past.offices[message.from].history.green())
    }
  }
}

pub proof fn continues(transition: Transition, sent: [Message]) {
  require is_sound_run(transition.past, sent), transition.is_lawful(), transition.was_sent_in(sent)

  spec now = transition.now()
  claim is_sound_run(now, sent + transition.sent)
  claim all_agree(now.offices) and only_majorities_assign(transition.past.offices, now.offices)
  claim minorities_keep_red(transition.past.offices, now.offices)
  claim keeps_verdicts(transition.past.offices, now.offices)

  transition.keeps_world_sound()
  messages_stay_sound(transition.past, now, sent)
  soundness_gives_agreement(now)
  soundness_gives_majorities(now)
  minority_only_learns(transition)
  origin.lasts(transition, sent)
  precedence.lasts(transition, sent)
  precedence.gives_numbers(now, sent + transition.sent)
  verdict.lasts(transition)
  verdict.transition_keeps_verdicts(transition, sent)
  yellow.lasts(transition, sent)
  yellow.minority_keeps_red(transition, sent)
}
