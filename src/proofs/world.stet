// The invariant that makes the offices agree.
//
// A place is final once every member of a majority has held it. Each majority began from what its
// members knew on leaving their earlier groups, and has more than half of the open offices from
// there to the end of its order. agreement.stet says why that's enough.
import ../color { Color, progress }
import ../entry { Entry }
import ../group { Group }
import ../history { History }
import ../majority { keeps_majority }
import ../office { Message, Office }
import ../office_id { OfficeId }

// The order that each office last had in each group, by group number and office. No code keeps it.
pub type Holdings = SpecMap<(Size, OfficeId), List<Entry>>

// The history that each office had on joining each group, by group number and office.
pub type Arrivals = SpecMap<(Size, OfficeId), History>

// What some offices know between them: the latest order, and how much of it is green anywhere.
pub spec data Basis { latest: History, green_count: Size }

pub spec fn Basis.green(self) -> [Entry] { @latest.order[..min(@green_count, @latest.order.size)] }

pub spec fn Basis.gives_majority(self, members: Set<OfficeId>) -> Bool {
  keeps_majority(members, @latest.roll.founder_count, @latest.order, @green_count)
}

// What each majority's leader knew when it began to order entries, by group number.
pub type Bases = SpecMap<Size, Basis>

pub spec data World {
  founder_count: Size,
  offices: List<Office>,
  groups: List<Group>,
  holdings: Holdings,
  arrivals: Arrivals,
  bases: Bases,
}

// An entry's color at an office that had just joined this group.
pub spec fn World.brought(self, number: Size, id: OfficeId, entry: Entry) -> Color? {
  (try @arrivals.get((number, id))).colors.get(entry)
}

// The entry was yellow at some member that joined this group.
pub spec fn World.was_yellow(self, number: Size, entry: Entry) -> Bool {
  number < @groups.size
    and any member in @groups[number].members { @brought(number, member, entry) == :yellow }
}

// The entry was red or unknown at every member that joined this group.
pub spec fn World.was_only_red(self, number: Size, entry: Entry) -> Bool {
  number < @groups.size and every member in @groups[number].members {
    progress(@brought(number, member, entry)) <= progress(:red)
  }
}

// This is empty if the office never ordered anything in that group.
pub spec fn World.held(self, number: Size, id: OfficeId) -> [Entry] {
  @holdings.get((number, id)) else []
}

// The order that a group's leader has proposed.
pub spec fn World.proposal(self, number: Size) -> [Entry] {
  if number < @groups.size { @held(number, @groups[number].leader) } else { [] }
}

pub spec fn World.has_reached(self, id: OfficeId, number: Int) -> Bool {
  id < @offices.size and @offices[id].group.number >= number
}

// Only a majority ever does, but one may still be exchanging histories.
pub spec fn World.has_begun_ordering(self, number: Size) -> Bool {
  number < @groups.size and @bases.has(number)
}

// Every member of this majority has held these places.
pub spec fn World.is_final_in(self, green: [Entry], number: Size) -> Bool {
  opaque
  @has_begun_ordering(number)
    and every member in @groups[number].members { green.is_prefix_of(@held(number, member)) }
}

// A majority proposed this order, and it has all that the majority began from.
pub spec fn World.is_sound_order(self, order: [Entry], era: Size) -> Bool {
  @has_begun_ordering(era)
    and @bases[era].latest.order.is_prefix_of(order)
    and order.is_prefix_of(@proposal(era))
}

pub spec fn World.is_final_by(self, green: [Entry], era: Size) -> Bool {
  opaque
  any number in 0..=era { @is_final_in(green, number) }
}

pub spec fn World.is_sound_history(self, history: History) -> Bool {
  history.roll.founder_count == @founder_count
    and @is_sound_order(history.order, history.era)
    and @bases[history.era].green_count <= history.green_count
    and @is_final_by(history.green(), history.era)
}

// The member held nothing in the groups before this one that's ahead of the history.
pub spec fn World.outdoes(self, history: History, member: OfficeId, number: Size) -> Bool {
  opaque
  every earlier in 0..number {
    size = @held(earlier, member).size
    size == 0 or earlier < history.era or (earlier == history.era and size <= history.order.size)
  }
}

// It has left them too, so it never will.
pub spec fn World.covers(self, history: History, member: OfficeId, number: Size) -> Bool {
  @has_reached(member, number) and @outdoes(history, member, number)
}

// The basis is true, and takes in all that these members held in the groups before this one.
pub spec fn World.is_informed(self, basis: Basis, members: Set<OfficeId>, number: Size) -> Bool {
  latest = basis.latest
  latest.era < number
    and basis.green_count <= latest.order.size
    and latest.roll.founder_count == @founder_count
    and @is_sound_order(latest.order, latest.era)
    and @is_final_by(basis.green(), latest.era)
    and every member in members { @outdoes(latest, member, number) }
}

// The group was a majority by all that its members knew, and has been ever since. The first group
// began from nothing.
pub spec fn World.is_sound_basis(self, number: Size) -> Bool {
  opaque
  basis = @bases.get(number) else return true
  group = @groups.get(number) else return false
  @offices.get(group.leader) is some(leader)
    and leader.history.era >= number
    and basis.latest.order.is_prefix_of(@proposal(number))
    and keeps_majority(group.members, @founder_count, @proposal(number), basis.green_count)
    and (every member in group.members { @has_reached(member, number) })
    and if number == 0 {
      basis.latest.order.is_empty() and basis.green_count == 0
    } else {
      @is_informed(basis, group.members, number) and basis.gives_majority(group.members)
    }
}

pub spec fn World.has_sound_bases(self) -> Bool {
  opaque
  @has_begun_ordering(0) and every number: Size { @is_sound_basis(number) }
}

// What an office holds in its present group.
pub spec fn holding(office: Office) -> List<Entry> {
  if office.is_ordering() { office.history.order } else { [] }
}

pub spec fn World.is_sound_office(self, office: Office) -> Bool {
  opaque
  number = office.group.number
  number < @groups.size
    and identical(office.group, @groups[number])
    and @is_sound_history(office.history)
    and @held(number, office.id) == holding(office)
    and (every later: Size { later <= number or @held(later, office.id).size == 0 })
    and @covers(office.history, office.id, number)
    and every member in office.group.members {
      office.stored_by(member) <= @held(number, member).size
        and (not office.is_leader()
          or office.awaited.has(member)
          or @covers(office.history, member, number))
    }
}

pub spec fn World.is_sound_message(self, message: Message) -> Bool {
  opaque
  from = message.from
  number = message.group
  from < @offices.size and number < @groups.size and match message.body {
    :request(:report(history)) => @is_sound_history(history)
      and history.green_count <= @offices[from].history.green_count
      and not history.is_ahead_of(@offices[from].history)
      and history.era < number
      and history.is_interrupted()
      and @covers(history, from, number)
    :request(:stored(count)) => count <= @held(number, from).size
    :bulletin(:merged(history)) => @is_sound_history(history)
      and history.green_count <= @offices[from].history.green_count
      and not history.is_ahead_of(@offices[from].history)
      and from == @groups[number].leader
      and history.era <= number
      and (history.era == number or history.is_interrupted())
    :bulletin(:place(position, entry)) => @proposal(number).get(position) == entry
    :bulletin(:finalize(count)) => @has_begun_ordering(number)
      and every member in @groups[number].members { count <= @held(number, member).size }
    :request(:submit(_)) | :bulletin(:share(_)) => true
  }
}

// All that's held in a group is the start of its leader's proposal, which has no entry twice.
pub spec fn World.has_sound_holdings(self) -> Bool {
  opaque
  every number: Size {
    @proposal(number).all_distinct(entry => entry) and every id: OfficeId {
      @held(number, id).is_prefix_of(@proposal(number))
        and (id < @offices.size or @held(number, id).is_empty())
    }
  }
}

pub spec fn World.is_well_formed(self) -> Bool {
  (every number, group in @groups {
    group.number == number and every member in group.members { member < @offices.size }
  }) and every id, office in @offices { office.id == id }
}

pub spec fn World.is_sound(self) -> Bool {
  @is_well_formed()
    and @has_sound_holdings()
    and @has_sound_bases()
    and every office in @offices { @is_sound_office(office) }
}
