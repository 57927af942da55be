// A group is some offices that can reach each other, until their connections next change.
import ./history { OfficeId }

pub type Group {
  // Each group has a higher number than those before it.
  pub readonly number: Size,
  pub readonly members: Set<OfficeId>,

  // The member that gathers the histories and, in a majority, proposes the order.
  pub readonly leader: OfficeId,

  // This counts the offices outside the group too.
  pub readonly office_count: Size,
}
  claim @members.has(@leader) and every member in @members { member < @office_count }

// The first member leads.
pub fn Group.new(number: Size, members: [OfficeId], office_count: Size) -> Group {
  require not members.is_empty(), members.all(member => member < office_count)

  Group { number, members: Set.of(members), leader: members[0], office_count }
}

pub fn Group.is_majority(self) -> Bool { 2 * @members.size > @office_count }

expect Group(1, [0], 1).is_majority()
expect Group(1, [0, 2], 3).is_majority()
expect not Group(1, [0, 2], 4).is_majority()
expect not Group(1, [2, 2], 3).is_majority()
