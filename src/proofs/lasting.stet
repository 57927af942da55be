// What the invariant in world.stet says of a history, a message or an idle office stays true as
// time passes.
import ../history { Entry, History, OfficeId }
import ../office { Message, Office }
import ./world { World }

// Time has only moved forward. In particular, an office adds nothing to a group that it has left.
pub spec fn leads_to(past: World, now: World) -> Bool {
  past.groups.is_prefix_of(now.groups)
    and now.offices.size == past.offices.size
    and (every id, office in past.offices {
      office.group.number <= now.offices[id].group.number
        and office.history.green_count <= now.offices[id].history.green_count
    })
    and every number: Size {
      every id: OfficeId {
        past.held(number, id).is_prefix_of(now.held(number, id))
          and (not past.has_reached(id, number + 1)
            or now.held(number, id) == past.held(number, id))
      }
    }
}

pub proof fn succession_lasts(
  past: World,
  now: World,
  order: [Entry],
  longer: [Entry],
  number: Size,
) {
  require leads_to(past, now), past.succeeds(order, number), order.is_prefix_of(longer)
  claim now.succeeds(longer, number)
}

pub proof fn finality_lasts(
  past: World,
  now: World,
  exhibits: [Entry],
  era: Size,
  later_era: Size,
) {
  require leads_to(past, now), past.is_final_by(exhibits, era), era <= later_era
  claim now.is_final_by(exhibits, later_era)
}

pub proof fn order_stays_sound(
  past: World,
  now: World,
  order: [Entry],
  longer: [Entry],
  era: Size,
) {
  require leads_to(past, now), past.is_sound_order(order, era), order.is_prefix_of(longer)
  require longer == order or longer.is_prefix_of(now.proposal(era))
  claim now.is_sound_order(longer, era)
}

pub proof fn history_stays_sound(past: World, now: World, history: History) {
  require leads_to(past, now), past.is_sound_history(history)
  claim now.is_sound_history(history)

  finality_lasts(past, now, history.green(), history.era, history.era)
}

pub proof fn cover_lasts(
  past: World,
  now: World,
  history: History,
  later: History,
  member: OfficeId,
  number: Size,
) {
  require leads_to(past, now), past.covers(history, member, number), not history.is_ahead_of(later)
  claim now.covers(later, member, number)
}

pub proof fn message_stays_sound(past: World, now: World, message: Message) {
  require leads_to(past, now), past.is_sound_message(message)
  claim now.is_sound_message(message)

  // Only these two carry a history.
  if message.body is :request(:report(history)) | :bulletin(:merged(history)) {
    history_stays_sound(past, now, history)
  }
}

// An office that did nothing is still sound.
pub proof fn office_stays_sound(past: World, now: World, office: Office) {
  require leads_to(past, now), past.is_sound_office(office)
  require every number: Size { now.held(number, office.id) == past.held(number, office.id) }
  claim now.is_sound_office(office)

  history_stays_sound(past, now, office.history)
  prove every member in office.group.members {
    if past.covers(office.history, member, office.group.number) {
      now.covers(office.history, member, office.group.number)
    }
  }
}
