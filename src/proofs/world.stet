// The invariant that makes the offices agree.
//
// A place is final once every member of a majority has held it. Any later majority shares a member
// with that one, who reported only after leaving it. So the later majority's order begins with all
// that this member held, and that includes every final place.
import ../group { Group }
import ../history { Color, Entry, History, OfficeId, progress }
import ../office { Message, Office }

// The order that each office last had in each group, by group number and office. No code keeps it.
pub type Holdings = SpecMap<(Size, OfficeId), List<Entry>>

// The history that each office had on joining each group, by group number and office.
pub type Arrivals = SpecMap<(Size, OfficeId), History>

pub spec data World {
  offices: List<Office>,
  groups: List<Group>,
  holdings: Holdings,
  arrivals: Arrivals,
}

// An entry's color at an office that had just joined this group.
pub spec fn World.brought(self, number: Size, id: OfficeId, entry: Entry) -> Color? {
  (try @arrivals.get((number, id))).colors.get(entry)
}

// The entry was yellow at some member that joined this group.
pub spec fn World.was_yellow(self, number: Size, entry: Entry) -> Bool {
  number < @groups.size
    and any member in @groups[number].members { @brought(number, member, entry) == :yellow }
}

// The entry was red or unknown at every member that joined this group.
pub spec fn World.was_only_red(self, number: Size, entry: Entry) -> Bool {
  number < @groups.size and every member in @groups[number].members {
    progress(@brought(number, member, entry)) <= progress(:red)
  }
}

// This is empty if the office never ordered anything in that group.
pub spec fn World.held(self, number: Size, id: OfficeId) -> [Entry] {
  @holdings.get((number, id)) else []
}

// The order that a group's leader has proposed.
pub spec fn World.proposal(self, number: Size) -> [Entry] {
  if number < @groups.size { @held(number, @groups[number].leader) } else { [] }
}

pub spec fn World.has_reached(self, id: OfficeId, number: Int) -> Bool {
  id < @offices.size and @offices[id].group.number >= number
}

// The group has begun to order entries.
pub spec fn World.is_majority(self, number: Size) -> Bool {
  number < @groups.size and (number == 0 or not @proposal(number).is_empty())
}

// The order has all that this group could ever make final, since it has all that some member held
// on leaving.
pub spec fn World.succeeds(self, order: [Entry], number: Size) -> Bool {
  opaque
  number < @groups.size and any member in @groups[number].members {
    @has_reached(member, number + 1) and @held(number, member).is_prefix_of(order)
  }
}

// Every member of this majority has held these places.
pub spec fn World.is_final_in(self, exhibits: [Entry], number: Size) -> Bool {
  opaque
  @is_majority(number)
    and every member in @groups[number].members { exhibits.is_prefix_of(@held(number, member)) }
}

// A majority proposed this order, and it undoes nothing that an earlier one did.
pub spec fn World.is_sound_order(self, order: [Entry], era: Size) -> Bool {
  @is_majority(era) and order.is_prefix_of(@proposal(era)) and every earlier in 0..era {
    if @is_majority(earlier) { @succeeds(order, earlier) }
  }
}

pub spec fn World.is_final_by(self, exhibits: [Entry], era: Size) -> Bool {
  opaque
  any number in 0..=era { @is_final_in(exhibits, number) }
}

pub spec fn World.is_sound_history(self, history: History) -> Bool {
  @is_sound_order(history.order, history.era) and @is_final_by(history.green(), history.era)
}

// The member has left all groups before this one, and held nothing in them that's ahead of the
// history.
pub spec fn World.covers(self, history: History, member: OfficeId, number: Size) -> Bool {
  opaque
  @has_reached(member, number) and every earlier in 0..number {
    size = @held(earlier, member).size
    size == 0 or earlier < history.era or (earlier == history.era and size <= history.order.size)
  }
}

// What an office holds in its present group.
pub spec fn holding(office: Office) -> List<Entry> {
  if office.is_ordering() { office.history.order } else { [] }
}

pub spec fn World.is_sound_office(self, office: Office) -> Bool {
  opaque
  number = office.group.number
  number < @groups.size
    and identical(office.group, @groups[number])
    and @is_sound_history(office.history)
    and @held(number, office.id) == holding(office)
    and (every later: Size { later <= number or @held(later, office.id).size == 0 })
    and @covers(office.history, office.id, number)
    and every member in office.group.members {
      office.stored_by(member) <= @held(number, member).size
        and (not office.is_leader()
          or office.awaited.has(member)
          or @covers(office.history, member, number))
    }
}

pub spec fn World.is_sound_message(self, message: Message) -> Bool {
  opaque
  from = message.from
  number = message.group
  from < @offices.size and number < @groups.size and match message.body {
    :request(:report(history)) => @is_sound_history(history)
      and history.green_count <= @offices[from].history.green_count
      and history.era < number
      and history.is_interrupted()
      and @covers(history, from, number)
    :request(:stored(count)) => count <= @held(number, from).size
    :bulletin(:merged(history)) => @is_sound_history(history)
      and history.green_count <= @offices[from].history.green_count
      and history.era <= number
      and (history.era == number or history.is_interrupted())
    :bulletin(:place(position, entry)) => @proposal(number).get(position) == entry
    :bulletin(:finalize(count)) => @is_majority(number)
      and every member in @groups[number].members { count <= @held(number, member).size }
    :request(:submit(_)) | :bulletin(:share(_)) => true
  }
}

// All that's held in a group is the start of its leader's proposal, which has no entry twice.
pub spec fn World.has_sound_holdings(self) -> Bool {
  opaque
  every number: Size {
    @proposal(number).all_distinct(entry => entry)
      and every id: OfficeId { @held(number, id).is_prefix_of(@proposal(number)) }
  }
}

pub spec fn World.is_well_formed(self) -> Bool {
  (every number, group in @groups {
    group.number == number and every member in group.members { member < @offices.size }
  }) and every id, office in @offices { office.id == id }
}

pub spec fn World.is_sound(self) -> Bool {
  @is_well_formed()
    and @has_sound_holdings()
    and every office in @offices { @is_sound_office(office) }
}

pub proof fn World.histories_agree(self, ours: History, theirs: History) {
  require @is_sound_history(ours), @is_sound_history(theirs)
  claim ours.agrees_with(theirs)
  claim if ours.green_count <= theirs.green_count { ours.green().is_prefix_of(theirs.green()) }
}

// What an office takes on trust is true.
pub proof fn World.messages_are_trustworthy(self, office: Office, message: Message) {
  require @has_sound_holdings(), @is_sound_office(office), @is_sound_message(message)
  claim if message.group == office.group.number { office.can_trust(message.body) }

  if message.body is :request(:report(theirs)) | :bulletin(:merged(theirs)) {
    @histories_agree(office.history, theirs)
  }
}
