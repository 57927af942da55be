// A transition is one call of an office's handlers, on any network. It keeps the invariant in
// world.stet.
import ../office { Message, Office }
import ./agreement
import ./lasting
import ./placing
import ./step { base, is_step, learned, offered, stands_behind }
import ./world { Basis, World, holding }

pub spec data Transition {
  past: World,
  before: Office,
  heard: Message?,
  after: Office,
  sent: List<Message>,
}

pub spec fn Transition.at(
  past: World,
  heard: Message?,
  after: Office,
  sent: List<Message>,
) -> Transition {
  require after.id < past.offices.size

  Transition { past, before: past.offices[after.id], heard, after, sent }
}

// The office has begun to lead a majority.
pub spec fn Transition.begins_era(self) -> Bool {
  @after.is_leader() and @after.is_ordering() and @before.history.era != @after.group.number
}

// What the office knew once it had merged the history that it was offered, if any.
pub spec fn Transition.basis(self) -> Basis {
  Basis { latest: base(@before, @heard), green_count: learned(@before, @heard) }
}

// The world after the transition.
pub spec fn Transition.now(self) -> World {
  offices = @past.offices
  World {
    founder_count: @past.founder_count,
    offices: if @after.id < offices.size {
      offices.with_item_at(@after.id, @after)
    } else {
      offices
    },
    groups: @past.groups,
    holdings: @past.holdings.with_entry((@after.group.number, @after.id), holding(@after)),
    arrivals: if @after.group.number > @before.group.number {
      @past.arrivals.with_entry((@after.group.number, @after.id), @after.history)
    } else {
      @past.arrivals
    },
    bases: if @begins_era() {
      @past.bases.with_entry(@after.group.number, @basis())
    } else {
      @past.bases
    },
  }
}

// An office of a sound world followed the rules, on a sound message or on word of a real group.
pub spec fn Transition.is_lawful(self) -> Bool {
  @past.is_sound()
    and @before.id < @past.offices.size
    and identical(@past.offices[@before.id], @before)
    and @after.group.number < @past.groups.size
    and identical(@past.groups[@after.group.number], @after.group)
    and (if @heard is some(message) { @past.is_sound_message(message) } else { true })
    and is_step(@before, @heard, @after, @sent)
}

// The message that it heard, if any, is one of these.
pub spec fn Transition.was_sent_in(self, sent: [Message]) -> Bool {
  if @heard is some(message) {
    any earlier in sent { identical(earlier, message) }
  } else {
    true
  }
}

pub proof fn Transition.starts_soundly(self) {
  require @is_lawful()

  spec start = base(@before, @heard)
  claim @past.is_sound_office(@before) and @past.is_sound_history(start)
  claim not @before.history.is_ahead_of(start) and not start.is_ahead_of(@after.history)
  claim start.order.is_prefix_of(@after.history.order)
  claim if offered(@before, @heard) is some(theirs) {
    @past.is_sound_history(theirs) and not theirs.is_ahead_of(start)
  }

  claim if @begins_era() {
    not @past.has_begun_ordering(@after.group.number) and start.era < @after.group.number
  }
}

// The green entries that the office has learned are final, and its order begins with them.
pub proof fn Transition.learns_soundly(self) {
  require @is_lawful()

  spec basis = @basis()
  claim basis.green_count <= basis.latest.order.size
    and basis.green_count <= @after.history.green_count
  claim @past.is_final_by(basis.green(), basis.latest.era)

  @starts_soundly()
  if offered(@before, @heard) is some(theirs) {
    agreement.histories_agree(@past, @before.history, theirs)
  }
}

proof fn Transition.only_adds_to_its_holding(self) {
  require @is_lawful()
  claim @past.held(@after.group.number, @after.id).is_prefix_of(holding(@after))
  claim @after.is_leader() or holding(@after).is_prefix_of(@past.proposal(@after.group.number))

  @starts_soundly()
}

proof fn Transition.moves_forward(self) {
  require @is_lawful()
  claim lasting.leads_to(@past, @now())

  @starts_soundly()
  @only_adds_to_its_holding()
}

proof fn Transition.keeps_holdings_sound(self) {
  require @is_lawful()
  claim @now().has_sound_holdings()

  @only_adds_to_its_holding()
}

// A leader's history covers each member whose report it has merged, and any office's covers itself.
proof fn Transition.covers(self, member: Size) {
  require @is_lawful(), @after.group.members.has(member)
  require member == @after.id or (@after.is_leader() and not @after.awaited.has(member))
  claim @now().covers(base(@before, @heard), member, @after.group.number)

  @starts_soundly()
  @moves_forward()
  spec start = base(@before, @heard)
  spec number = @after.group.number
  if number > @before.group.number {
    prove @past.covers(@before.history, member, @before.group.number)
  } else if member == @after.id or not @before.awaited.has(member) {
    lasting.cover_lasts(@past, @now(), @before.history, start, member, number)
  } else if offered(@before, @heard) is some(theirs) {
    lasting.cover_lasts(@past, @now(), theirs, start, member, number)
  }
}

proof fn Transition.keeps_order_sound(self) {
  require @is_lawful()
  claim @now().is_sound_order(@after.history.order, @after.history.era)

  @starts_soundly()
  @keeps_holdings_sound()
}

// A new majority's basis has every member's report.
proof fn Transition.begins_soundly(self) {
  require @is_lawful(), @begins_era()
  claim @now().is_sound_basis(@after.group.number)

  @starts_soundly()
  @learns_soundly()
  @moves_forward()
  spec now = @now()
  spec basis = @basis()
  spec start = basis.latest
  spec members = @after.group.members
  prove every member in members { now.covers(start, member, @after.group.number) } by {
    @covers(member)
  }

  lasting.order_stays_sound(@past, now, start.order, start.order, start.era)
  lasting.finality_lasts(@past, now, basis.green(), start.era, start.era)
  prove now.proposal(@after.group.number) == @after.history.order
  placing.majority_narrows(
    members, now.founder_count, @after.history.order, basis.green_count, start.order,
    basis.green_count,
  )
}

// An office that's ordering has all that its majority began from, so it's a majority by its
// history.
pub proof fn ordering_is_majority(world: World, office: Office) {
  require world.has_sound_holdings(),
    world.has_sound_bases(),
    world.is_sound_office(office),
    office.is_ordering()
  claim office.history.gives_majority(office.group.members)

  spec number = office.group.number
  prove world.is_sound_basis(number)

  // The office's order is the start of its leader's, all of which keeps the majority.
  placing.majority_narrows(
    office.group.members,
    world.founder_count,
    world.proposal(number),
    world.bases[number].green_count,
    office.history.order,
    office.history.green_count,
  )
}

proof fn Transition.keeps_basis_sound(self, number: Size) {
  require @is_lawful(), @past.has_begun_ordering(number)
  claim @now().is_sound_basis(number)

  @starts_soundly()
  @moves_forward()
  prove @past.is_sound_basis(number)
  if number == @after.group.number and @after.is_leader() {
    prove @before.history.era == number and @before.group.number == number
    @learns_soundly()
    ordering_is_majority(@past, @before)
    prove @now().proposal(number) == @after.history.order
      and @past.proposal(number) == @before.history.order
    placing.majorities_add_up(
      @after.group.members,
      @past.founder_count,
      @before.history.order,
      @past.bases[number].green_count,
      @after.history.order,
      learned(@before, @heard),
    )
  } else {
    prove @now().proposal(number) == @past.proposal(number)
  }

  lasting.basis_stays_sound(@past, @now(), number)
}

proof fn Transition.keeps_bases_sound(self) {
  require @is_lawful()
  claim @now().has_sound_bases()

  prove every number: Size { @now().is_sound_basis(number) } by {
    if @past.has_begun_ordering(number) {
      @keeps_basis_sound(number)
    } else if @begins_era() {
      @begins_soundly()
    }
  }
}

proof fn Transition.keeps_tally_true(self) {
  require @is_lawful()
  claim every member in @after.group.members {
    @after.stored_by(member) <= @now().held(@after.group.number, member).size
  }

  @starts_soundly()
}

// If every member has held that many places, the office's own first places are the final ones.
proof fn held_by_all_is_final(world: World, office: Office, count: Size) {
  spec number = office.group.number

  require world.has_sound_holdings(),
    world.has_begun_ordering(number),
    count <= office.history.order.size
  require office.history.order.is_prefix_of(world.proposal(number))
  require every member in world.groups[number].members { count <= world.held(number, member).size }

  claim world.is_final_by(office.history.order[..count], number)
}

proof fn Transition.keeps_green_final(self) {
  require @is_lawful()
  claim @now().is_final_by(@after.history.green(), @after.history.era)

  @starts_soundly()
  @moves_forward()
  @keeps_holdings_sound()
  @keeps_tally_true()
  spec history = @after.history
  if history.green_count == @before.history.green_count {
    lasting.finality_lasts(@past, @now(), @before.history.green(), @before.history.era, history.era)
  } else if offered(@before, @heard) is some(theirs) and theirs.green() == history.green() {
    lasting.finality_lasts(@past, @now(), theirs.green(), theirs.era, history.era)
  } else {
    prove @now().held(@after.group.number, @after.id) == holding(@after)
    prove every member in @after.group.members {
      history.green_count <= @now().held(@after.group.number, member).size
    }

    prove @after.is_ordering()
    held_by_all_is_final(@now(), @after, history.green_count)
  }
}

proof fn Transition.keeps_its_office_sound(self) {
  require @is_lawful()
  claim @now().is_sound_office(@after)

  @starts_soundly()
  @keeps_order_sound()
  @keeps_green_final()
  @learns_soundly()
  @moves_forward()
  spec number = @after.group.number
  prove every member in @after.group.members {
    if member == @after.id or (@after.is_leader() and not @after.awaited.has(member)) {
      @now().covers(@after.history, member, number)
    }
  } by {
    @covers(member)
  }
}

proof fn truthful_message_is_sound(
  world: World,
  office: Office,
  message: Message,
  green_count: Size,
) {
  require office.id < world.offices.size, identical(world.offices[office.id], office)
  require world.is_sound_office(office), stands_behind(office, message, green_count)
  require world.bases.get(office.history.era) is some(basis) and basis.green_count <= green_count
  claim world.is_sound_message(message)

  if message.body is :bulletin(:merged(merged)) {
    prove merged.green().is_prefix_of(office.history.green())
    prove world.is_final_by(merged.green(), merged.era)
  }
}

pub proof fn Transition.keeps_world_sound(self) {
  require @is_lawful()
  claim @now().is_sound() and lasting.leads_to(@past, @now())
  claim every message in @sent { @now().is_sound_message(message) }

  @moves_forward()
  @keeps_holdings_sound()
  @keeps_bases_sound()
  @keeps_its_office_sound()
  prove every id, office in @past.offices {
    if id != @after.id { @now().is_sound_office(office) }
  } by {
    lasting.office_stays_sound(@past, @now(), office)
  }

  prove every message in @sent { @now().is_sound_message(message) } by {
    @starts_soundly()
    truthful_message_is_sound(@now(), @after, message, learned(@before, @heard))
  }
}
