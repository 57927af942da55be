// A group is some offices that can reach each other, until their connections next change.
import ./office_id { OfficeId }

pub type Group {
  // Each group has a higher number than those before it.
  pub readonly number: Size,
  pub readonly members: Set<OfficeId>,

  // The member that gathers the histories and, in a majority, proposes the order.
  pub readonly leader: OfficeId,
}
  claim @members.has(@leader)

// The first member leads.
pub fn Group.new(number: Size, members: [OfficeId]) -> Group {
  require not members.is_empty()

  Group { number, members: Set.of(members), leader: members[0] }
}
