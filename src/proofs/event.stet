// An event at one office keeps the invariant in world.stet.
import ../history { History }
import ../office { Message, Office }
import ./lasting
import ./step { base, has_confirmed, heeded, is_step, offered, stands_behind }
import ./world { World, holding }

pub spec data Event {
  past: World,
  before: Office,
  heard: Message?,
  after: Office,
  sent: List<Message>,
}

pub spec fn Event.at(past: World, heard: Message?, after: Office, sent: List<Message>) -> Event {
  require after.id < past.offices.size

  Event { past, before: past.offices[after.id], heard, after, sent }
}

// The world after the event.
pub spec fn Event.now(self) -> World {
  offices = @past.offices
  World {
    offices: if @after.id < offices.size {
      offices.with_item_at(@after.id, @after)
    } else {
      offices
    },
    groups: @past.groups,
    holdings: @past.holdings.with_entry((@after.group.number, @after.id), holding(@after)),
    arrivals: if @after.group.number > @before.group.number {
      @past.arrivals.with_entry((@after.group.number, @after.id), @after.history)
    } else {
      @past.arrivals
    },
  }
}

// An office of a sound world followed the rules, on a sound message or on word of a real group.
pub spec fn Event.is_lawful(self) -> Bool {
  @past.is_sound()
    and @before.id < @past.offices.size
    and identical(@past.offices[@before.id], @before)
    and @after.group.number < @past.groups.size
    and identical(@past.groups[@after.group.number], @after.group)
    and (if @heard is some(message) { @past.is_sound_message(message) } else { true })
    and is_step(@before, @heard, @after, @sent)
}

// The message that it heard, if any, is one of these.
pub spec fn Event.was_sent_in(self, sent: [Message]) -> Bool {
  if @heard is some(message) {
    any earlier in sent { identical(earlier, message) }
  } else {
    true
  }
}

// The heart of the proof: a history that covers a whole majority succeeds every earlier majority.
proof fn new_era_succeeds(world: World, history: History, number: Size, earlier: Size) {
  require world.is_well_formed(), world.has_sound_holdings()
  require world.is_sound_order(history.order, history.era)
  require earlier < number, world.is_majority(earlier), world.is_majority(number)
  require every member in world.groups[number].members { world.covers(history, member, number) }
  claim world.succeeds(history.order, earlier)

  if earlier >= history.era {
    // A member of both has left the earlier group, and the history has all that it held there.
    prove every member in world.groups[earlier].members {
      if world.groups[number].members.has(member) {
        world.has_reached(member, earlier + 1)
          and world.held(earlier, member).is_prefix_of(history.order)
      }
    }
  }
}

proof fn Event.starts_soundly(self) {
  require @is_lawful()

  spec start = base(@before, @heard)
  claim @past.is_sound_office(@before) and @past.is_sound_history(start)
  claim not @before.history.is_ahead_of(start) and not start.is_ahead_of(@after.history)
  claim start.order.is_prefix_of(@after.history.order)
  claim if offered(@before, @heard) is some(theirs) {
    @past.is_sound_history(theirs) and not theirs.is_ahead_of(start)
  }
}

proof fn Event.only_adds_to_its_holding(self) {
  require @is_lawful()
  claim @past.held(@after.group.number, @after.id).is_prefix_of(holding(@after))
  claim @after.is_leader() or holding(@after).is_prefix_of(@past.proposal(@after.group.number))

  @starts_soundly()
}

proof fn Event.moves_forward(self) {
  require @is_lawful()
  claim lasting.leads_to(@past, @now())

  @only_adds_to_its_holding()
}

proof fn Event.keeps_holdings_sound(self) {
  require @is_lawful()
  claim @now().has_sound_holdings()

  @only_adds_to_its_holding()
}

// A leader's history covers each member whose report it has merged, and any office's covers itself.
proof fn Event.covers(self, member: Size) {
  require @is_lawful(), @after.group.members.has(member)
  require member == @after.id or (@after.is_leader() and not @after.awaited.has(member))
  claim @now().covers(base(@before, @heard), member, @after.group.number)

  @starts_soundly()
  @moves_forward()
  spec start = base(@before, @heard)
  spec number = @after.group.number
  if number > @before.group.number {
    prove @past.covers(@before.history, member, @before.group.number)
  } else if member == @after.id or not @before.awaited.has(member) {
    lasting.cover_lasts(@past, @now(), @before.history, start, member, number)
  } else if offered(@before, @heard) is some(theirs) {
    lasting.cover_lasts(@past, @now(), theirs, start, member, number)
  }
}

proof fn Event.keeps_order_sound(self) {
  require @is_lawful()
  claim @now().is_sound_order(@after.history.order, @after.history.era)

  @starts_soundly()
  @moves_forward()
  @keeps_holdings_sound()
  spec start = base(@before, @heard)
  spec now = @now()
  spec number = @after.group.number
  spec order = @after.history.order

  if start.era == @after.history.era {
    lasting.order_stays_sound(@past, now, start.order, order, start.era)
  } else {
    prove every member in @after.group.members { now.covers(start, member, number) } by {
      @covers(member)
    }

    prove every earlier in 0..number {
      if now.is_majority(earlier) { now.succeeds(order, earlier) }
    } by {
      new_era_succeeds(now, start, number, earlier)
      lasting.succession_lasts(now, now, start.order, order, earlier)
    }
  }
}

proof fn Event.keeps_tally_true(self) {
  require @is_lawful()
  claim every member in @after.group.members {
    @after.stored_by(member) <= @now().held(@after.group.number, member).size
  }

  @starts_soundly()
}

// If every member has held that many places, the office's own first places are the final ones.
proof fn held_by_all_is_final(world: World, office: Office, count: Size) {
  spec number = office.group.number

  require world.has_sound_holdings(), world.is_majority(number), count <= office.history.order.size
  require office.history.order.is_prefix_of(world.proposal(number))
  require every member in world.groups[number].members { count <= world.held(number, member).size }

  claim world.is_final_by(office.history.order[..count], number)
}

proof fn Event.keeps_exhibits_final(self) {
  require @is_lawful()
  claim @now().is_final_by(@after.history.green(), @after.history.era)

  @starts_soundly()
  @moves_forward()
  @keeps_holdings_sound()
  @keeps_tally_true()
  spec history = @after.history
  if history.green_count == @before.history.green_count {
    lasting.finality_lasts(@past, @now(), @before.history.green(), @before.history.era, history.era)
  } else if offered(@before, @heard) is some(theirs) and theirs.green() == history.green() {
    lasting.finality_lasts(@past, @now(), theirs.green(), theirs.era, history.era)
  } else {
    prove @now().held(@after.group.number, @after.id) == holding(@after)
    prove every member in @after.group.members {
      history.green_count <= @now().held(@after.group.number, member).size
    }

    prove @after.is_ordering()
    held_by_all_is_final(@now(), @after, history.green_count)
  }
}

proof fn Event.keeps_its_office_sound(self) {
  require @is_lawful()
  claim @now().is_sound_office(@after)

  @starts_soundly()
  @keeps_order_sound()
  @keeps_exhibits_final()
  spec number = @after.group.number
  prove every member in @after.group.members {
    if member == @after.id or (@after.is_leader() and not @after.awaited.has(member)) {
      @now().covers(@after.history, member, number)
    }
  } by {
    @covers(member)
  }
}

proof fn truthful_message_is_sound(world: World, office: Office, message: Message) {
  require office.id < world.offices.size, identical(world.offices[office.id], office)
  require world.is_sound_office(office), stands_behind(office, message)
  claim world.is_sound_message(message)
}

pub proof fn Event.keeps_world_sound(self) {
  require @is_lawful()
  claim @now().is_sound() and lasting.leads_to(@past, @now())
  claim every message in @sent { @now().is_sound_message(message) }

  @moves_forward()
  @keeps_holdings_sound()
  @keeps_its_office_sound()
  prove every id, office in @past.offices {
    if id != @after.id { @now().is_sound_office(office) }
  } by {
    lasting.office_stays_sound(@past, @now(), office)
  }

  prove every message in @sent { @now().is_sound_message(message) } by {
    truthful_message_is_sound(@now(), @after, message)
  }
}
