// Follows "yellow before red" from the colors that the members had on joining a majority, through
// their reports and its leader's proposal, to the exhibit numbers.
import ../cluster { numbers_yellow_first }
import ../entry { Entry, precedes }
import ../office { Message, Office }
import ./lasting
import ./numbering
import ./step { was_past_red }
import ./transition { Transition }
import ./world { World }

// Nobody has yet to join the group, so what its members brought to it is settled.
spec fn is_complete(world: World, number: Size) -> Bool {
  number < world.groups.size
    and every member in world.groups[number].members { world.has_reached(member, number) }
}

// The order has all evidence that was yellow, ahead of any that was only red.
spec fn is_fair(world: World, number: Size, order: [Entry]) -> Bool {
  opaque
  is_complete(world, number) and every yellow: Entry {
    if yellow.is_evidence() and world.was_yellow(number, yellow) {
      order.has(yellow) and every red: Entry {
        if world.was_only_red(number, red) { precedes(order, yellow, red) }
      }
    }
  }
}

// A leader has all that's been reported to it. Until it's ordering, nothing else is past red there.
pub spec fn has_gathered(world: World, leader: Office) -> Bool {
  opaque
  number = leader.group.number
  (every member in leader.group.members {
    leader.awaited.has(member)
      or (world.has_reached(member, number)
        and if world.arrivals.get((number, member)) is some(theirs) {
          leader.history.keeps(theirs)
        } else {
          true
        })
  })
    and if leader.is_ordering() {
      is_fair(world, number, leader.history.order)
    } else {
      every entry, color in leader.history.colors {
        color == :red or not world.was_only_red(number, entry)
      }
    }
}

// A report is the history that a member had on joining.
pub spec fn is_true_report(world: World, message: Message) -> Bool {
  opaque
  if message.body is :request(:report(history)) {
    message.group < world.groups.size
      and world.groups[message.group].members.has(message.from)
      and world.arrivals.get((message.group, message.from)) is some(arrival)
      and identical(arrival, history)
  } else {
    true
  }
}

spec fn has_no_early_arrival(world: World) -> Bool {
  every number: Size {
    every id: Size {
      if world.arrivals.has((number, id)) { world.has_reached(id, number) }
    }
  }
}

spec fn has_fair_proposals(world: World) -> Bool {
  every number: Size {
    world.proposal(number).is_empty() or is_fair(world, number, world.proposal(number))
  }
}

pub spec fn holds(world: World, sent: [Message]) -> Bool {
  opaque
  has_no_early_arrival(world)
    and has_fair_proposals(world)
    and (every office in world.offices {
      if office.is_leader() { has_gathered(world, office) }
    })
    and every message in sent { is_true_report(world, message) }
}

// Time has moved forward, and an office arrives only in a group that it hadn't reached.
spec fn only_adds_arrivals(past: World, now: World) -> Bool {
  lasting.leads_to(past, now) and has_no_early_arrival(past) and every number: Size {
    every id: Size {
      if past.has_reached(id, number) {
        identical(now.arrivals.get((number, id)), past.arrivals.get((number, id)))
      }
    }
  }
}

proof fn fairness_lasts(past: World, now: World, number: Size, order: [Entry], longer: [Entry]) {
  require only_adds_arrivals(past, now), is_fair(past, number, order), order.is_prefix_of(longer)
  claim is_fair(now, number, longer)

  prove every entry: Entry {
    now.was_yellow(number, entry) == past.was_yellow(number, entry)
  }
}

proof fn past_red_lasts(past: World, now: World, number: Size) {
  require only_adds_arrivals(past, now), number < past.groups.size
  claim every entry: Entry {
    if now.was_only_red(number, entry) { past.was_only_red(number, entry) }
  }
}

proof fn idle_leader_has_gathered(past: World, now: World, leader: Office) {
  require only_adds_arrivals(past, now),
    has_gathered(past, leader),
    leader.group.number < past.groups.size
  claim has_gathered(now, leader)

  if leader.is_ordering() {
    fairness_lasts(past, now, leader.group.number, leader.history.order, leader.history.order)
  }
}

proof fn acting_leader_has_gathered(transition: Transition, sent: [Message]) {
  require transition.is_lawful(), transition.was_sent_in(sent), holds(transition.past, sent)
  require only_adds_arrivals(transition.past, transition.now()), transition.after.is_leader()
  claim has_gathered(transition.now(), transition.after)

  spec now = transition.now()
  spec after = transition.after
  spec number = after.group.number
  prove transition.past.is_sound_office(transition.before)
  if number == transition.before.group.number {
    prove has_gathered(transition.past, transition.before)
  }

  if transition.heard is some(message) { prove is_true_report(transition.past, message) }
  past_red_lasts(transition.past, now, number)
  prove every member in after.group.members {
    after.awaited.has(member)
      or (now.has_reached(member, number)
        and if now.arrivals.get((number, member)) is some(theirs) {
          after.history.keeps(theirs)
        } else {
          true
        })
  }

  if number == transition.before.group.number and transition.before.is_ordering() {
    fairness_lasts(
      transition.past, now, number, transition.before.history.order, after.history.order,
    )
  } else {
    prove every entry: Entry {
      if was_past_red(transition.before, transition.heard, after, entry) {
        not now.was_only_red(number, entry)
      }
    }

    if after.is_ordering() {
      prove every entry: Entry {
        if now.was_yellow(number, entry) {
          was_past_red(transition.before, transition.heard, after, entry)
        }
      }

      prove is_fair(now, number, after.history.order)
    }
  }
}

proof fn idle_parts_last(past: World, now: World, sent: [Message]) {
  require only_adds_arrivals(past, now), past.is_sound(), holds(past, sent)
  claim every office in past.offices {
    if office.is_leader() { has_gathered(now, office) }
  } by {
    idle_leader_has_gathered(past, now, office)
  }

  claim every number: Size {
    if not past.proposal(number).is_empty() { is_fair(now, number, past.proposal(number)) }
  } by {
    fairness_lasts(past, now, number, past.proposal(number), past.proposal(number))
  }

  claim every message in sent { is_true_report(now, message) }
}

pub proof fn lasts(transition: Transition, sent: [Message]) {
  require transition.is_lawful(), transition.was_sent_in(sent), holds(transition.past, sent)
  require lasting.leads_to(transition.past, transition.now())
  claim holds(transition.now(), sent + transition.sent)

  spec now = transition.now()
  idle_parts_last(transition.past, now, sent)
  if transition.after.is_leader() { acting_leader_has_gathered(transition, sent) }
  prove has_no_early_arrival(now)
  prove has_fair_proposals(now)
  prove every message in transition.sent { is_true_report(now, message) }
}

pub proof fn lasts_while_idle(past: World, now: World, sent: [Message]) {
  require past.is_sound(), holds(past, sent), lasting.leads_to(past, now)
  require lasting.has_only_grown(past, now), now.is_well_formed()
  claim holds(now, sent)

  idle_parts_last(past, now, sent)
}

pub proof fn gives_numbers(world: World, sent: [Message]) {
  require world.is_sound(), holds(world, sent)
  claim numbers_yellow_first(world)

  prove every office in world.offices {
    every yellow: Entry {
      every red: Entry {
        era = office.history.era
        if yellow.is_evidence() and world.was_yellow(era, yellow) and world.was_only_red(era, red) {
          office.history.numbers_before(yellow, red)
        }
      }
    }
  } by {
    prove world.is_sound_office(office)
    prove precedes(world.proposal(office.history.era), yellow, red)
    numbering.numbers_follow_places(office.history, yellow, red)
  }
}
