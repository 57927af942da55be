// All the offices together, with no assumptions about the network. Any offices may be announced as
// a group, and each may hear of it late or never. A message may reach any office at any time, as
// often as the caller likes.
import ./group { Group }
import ./history { OfficeId }
import ./office { Message, Office, Output }

pub type Cluster {
  pub readonly offices: List<Office>,

  // Every group there has been, by number.
  pub readonly groups: List<Group>,
}

pub fn Cluster.new(office_count: Size) -> Cluster {
  require office_count > 0

  everyone = Group(0, List.filled_by(office_count, id => id), office_count)
  Cluster { offices: List.filled_by(office_count, id => Office(id, everyone)), groups: [everyone] }
}

// Makes a new group, and returns its number. Its members have yet to be told.
pub fn Cluster.announce(edit self, members: [OfficeId]) -> Size {
  number = @groups.size
  @groups.push(Group(number, members, @offices.size))
  number
}

// Tells an office that it's in a group.
pub fn Cluster.notify(edit self, id: OfficeId, number: Size) -> Output {
  require id < @offices.size, number < @groups.size, @groups[number].members.has(id)

  var out = Output {}
  @offices[id].join(@groups[number], edit out)
  out
}

pub fn Cluster.register(edit self, id: OfficeId, title: Str) -> Output {
  require id < @offices.size

  var out = Output {}
  @offices[id].register(title, edit out)
  out
}

pub fn Cluster.deliver(edit self, id: OfficeId, message: Message) -> Output {
  require id < @offices.size

  var out = Output {}
  @offices[id].receive(message, edit out)
  out
}
