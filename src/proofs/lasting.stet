// What the invariant in world.stet says of a history, a message or an idle office stays true as
// time passes.
import ../entry { Entry }
import ../history { History }
import ../majority { keeps_majority }
import ../office { Message, Office }
import ../office_id { OfficeId }
import ./world { World }

// Time has only moved forward. In particular, an office adds nothing to a group that it has left.
pub spec fn leads_to(past: World, now: World) -> Bool {
  past.groups.is_prefix_of(now.groups)
    and now.offices.size >= past.offices.size
    and now.founder_count == past.founder_count
    and (every number, basis in past.bases { identical(now.bases.get(number), basis) })
    and (every id, office in past.offices {
      office.group.number <= now.offices[id].group.number
        and not office.history.is_ahead_of(now.offices[id].history)
        and office.history.green_count <= now.offices[id].history.green_count
    })
    and every number: Size {
      every id: OfficeId {
        past.held(number, id).is_prefix_of(now.held(number, id))
          and (not past.has_reached(id, number + 1)
            or now.held(number, id) == past.held(number, id))
      }
    }
}

// Nothing has changed, except that there may be more groups, and new offices that are alone.
pub spec fn has_only_grown(past: World, now: World) -> Bool {
  identical(now, World { ..past, offices: now.offices, groups: now.groups })
    and past.groups.is_prefix_of(now.groups)
    and now.offices.size >= past.offices.size
    and every id, office in now.offices {
      if id < past.offices.size {
        identical(office, past.offices[id])
      } else {
        office.is_new()
          and office.group.number >= past.groups.size
          and every member in office.group.members { member == id }
      }
    }
}

pub proof fn finality_lasts(past: World, now: World, green: [Entry], era: Size, later_era: Size) {
  require leads_to(past, now), past.is_final_by(green, era), era <= later_era
  claim now.is_final_by(green, later_era)
}

pub proof fn order_stays_sound(
  past: World,
  now: World,
  order: [Entry],
  longer: [Entry],
  era: Size,
) {
  require leads_to(past, now), past.is_sound_order(order, era), order.is_prefix_of(longer)
  require longer == order or longer.is_prefix_of(now.proposal(era))
  claim now.is_sound_order(longer, era)
}

pub proof fn history_stays_sound(past: World, now: World, history: History) {
  require leads_to(past, now), past.is_sound_history(history)
  claim now.is_sound_history(history)

  finality_lasts(past, now, history.green(), history.era, history.era)
}

pub proof fn cover_lasts(
  past: World,
  now: World,
  history: History,
  later: History,
  member: OfficeId,
  number: Size,
) {
  require leads_to(past, now), past.covers(history, member, number), not history.is_ahead_of(later)
  claim now.covers(later, member, number)
}

// A majority's basis stays sound as long as its leader proposes only what it may.
pub proof fn basis_stays_sound(past: World, now: World, number: Size) {
  require leads_to(past, now), past.has_begun_ordering(number), past.is_sound_basis(number)
  require keeps_majority(
    past.groups[number].members,
    past.founder_count,
    now.proposal(number),
    past.bases[number].green_count,
  )
  claim now.is_sound_basis(number)

  spec basis = past.bases[number]
  if number > 0 {
    order_stays_sound(past, now, basis.latest.order, basis.latest.order, basis.latest.era)
    finality_lasts(past, now, basis.green(), basis.latest.era, basis.latest.era)
    prove every member in past.groups[number].members {
      now.outdoes(basis.latest, member, number)
    } by {
      cover_lasts(past, now, basis.latest, basis.latest, member, number)
    }
  }
}

pub proof fn message_stays_sound(past: World, now: World, message: Message) {
  require leads_to(past, now), past.is_sound_message(message)
  claim now.is_sound_message(message)

  // Only these two carry a history.
  if message.body is :request(:report(history)) | :bulletin(:merged(history)) {
    history_stays_sound(past, now, history)
  }
}

// An office that did nothing is still sound.
pub proof fn office_stays_sound(past: World, now: World, office: Office) {
  require leads_to(past, now), past.is_sound_office(office)
  require every number: Size { now.held(number, office.id) == past.held(number, office.id) }
  claim now.is_sound_office(office)

  history_stays_sound(past, now, office.history)
  prove every member in office.group.members {
    if past.covers(office.history, member, office.group.number) {
      now.covers(office.history, member, office.group.number)
    }
  }
}
