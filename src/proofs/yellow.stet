// Yellow begins only where a majority is interrupted, and then spreads by messages.
import ../cluster { minorities_keep_red, only_majorities_assign }
import ../entry { Entry }
import ../office { Message }
import ./lasting
import ./origin
import ./step { is_cut_short, may_be_yellow }
import ./transition { Transition }
import ./world { World }

// A member of some majority had the entry in that majority's order, and has left it.
pub spec fn was_interrupted(world: World, entry: Entry) -> Bool {
  opaque
  any group in world.groups {
    world.has_begun_ordering(group.number) and any member in group.members {
      world.has_reached(member, group.number + 1) and world.held(group.number, member).has(entry)
    }
  }
}

pub spec fn all_were_interrupted(world: World) -> Bool {
  every office in world.offices {
    every entry, color in office.history.colors {
      if color == :yellow { was_interrupted(world, entry) }
    }
  }
}

pub spec fn holds(world: World, sent: [Message]) -> Bool {
  opaque
  all_were_interrupted(world) and every message in sent {
    every entry: Entry {
      if message.body.color_of(entry) == :yellow { was_interrupted(world, entry) }
    }
  }
}

pub proof fn interruptions_last(past: World, now: World) {
  require lasting.leads_to(past, now)
  claim every entry: Entry {
    if was_interrupted(past, entry) { was_interrupted(now, entry) }
  }
}

proof fn cut_short_is_interrupted(transition: Transition, entry: Entry) {
  require transition.is_lawful(), is_cut_short(transition.before, transition.after, entry)
  claim was_interrupted(transition.now(), entry)

  prove transition.past.is_sound_office(transition.before)
}

pub proof fn lasts(transition: Transition, sent: [Message]) {
  require transition.is_lawful(), transition.was_sent_in(sent), holds(transition.past, sent)
  require lasting.leads_to(transition.past, transition.now())
  claim holds(transition.now(), sent + transition.sent)

  interruptions_last(transition.past, transition.now())
  prove every entry: Entry {
    if may_be_yellow(transition.before, transition.heard, transition.after, entry) {
      was_interrupted(transition.now(), entry)
    }
  } by {
    if is_cut_short(transition.before, transition.after, entry) {
      cut_short_is_interrupted(transition, entry)
    }
  }

  prove all_were_interrupted(transition.now())
}

pub proof fn minority_keeps_red(transition: Transition, sent: [Message]) {
  spec past = transition.past.offices
  spec now = transition.now().offices

  require transition.is_lawful(), transition.was_sent_in(sent), origin.holds(past, sent)
  require only_majorities_assign(past, now)

  claim minorities_keep_red(past, now)

  prove transition.past.is_sound_office(transition.before)
  if transition.heard is some(message) { prove origin.is_backed(past, message) }
}
