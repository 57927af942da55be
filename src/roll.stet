// Which offices are open after some notices, and whether a group has more than half of them.
import ./office_id { OfficeId }

pub type Notice = open(OfficeId) | close(OfficeId)

// The founders are the offices on the `offices` line, which come first in the list of offices.
pub spec fn is_open(founder_count: Size, notices: [Notice], id: OfficeId) -> Bool {
  (id < founder_count or notices.has(:open(id))) and not notices.has(:close(id))
}

// The group has more than half of the offices that are open after these notices.
pub spec fn is_majority(members: Set<OfficeId>, founder_count: Size, notices: [Notice]) -> Bool {
  opaque
  2 * members.keys().count(id => is_open(founder_count, notices, id))
    > open_offices(founder_count, notices).size()
}

// It has after the first `start` notices, and still has after each further one.
pub spec fn is_majority_from(
  members: Set<OfficeId>,
  founder_count: Size,
  notices: [Notice],
  start: Int,
) -> Bool {
  opaque
  every count in 0..=notices.size {
    count < start or is_majority(members, founder_count, notices[..count])
  }
}

pub spec fn open_offices(founder_count: Size, notices: [Notice]) -> SpecSet<OfficeId> {
  opaque

  claim every id: OfficeId { result.has(id) == is_open(founder_count, notices, id) }

  last = notices.last() else return founders(founder_count)
  before = open_offices(founder_count, notices[..notices.size - 1])
  id = last.office()
  if is_open(founder_count, notices, id) { before.with_key(id) } else { before.without(id) }
}

spec fn founders(count: Size) -> SpecSet<OfficeId> {
  claim result.size() == count and every id: OfficeId { result.has(id) == (id < count) }

  if count == 0 { SpecSet<OfficeId>() } else { founders(count - 1).with_key(count - 1) }
}

pub fn Notice.office(self) -> OfficeId {
  match self {
    :open(id) | :close(id) => id
  }
}

pub type Roll {
  pub readonly founder_count: Size,
  pub readonly notices: List<Notice>,

  // Where each notice first comes, and how many offices are open at first and after each notice.
  // These save going through the notices, even to ask about an earlier time.
  first_at: Map<Notice, Size>,
  open_counts: List<Size>,
}
  claim are_first_places(@first_at, @notices)
  claim are_open_counts(@open_counts, @founder_count, @notices)

spec fn are_first_places(first_at: Map<Notice, Size>, notices: [Notice]) -> Bool {
  opaque
  (every notice: Notice { first_at.has(notice) == notices.has(notice) })
    and every notice, at in first_at { notices.get(at) == notice and not notices[..at].has(notice) }
}

spec fn are_open_counts(open_counts: [Size], founder_count: Size, notices: [Notice]) -> Bool {
  opaque
  open_counts.size == notices.size + 1 and every count, open_count in open_counts {
    open_count == open_offices(founder_count, notices[..count]).size()
  }
}

pub fn Roll.new(founder_count: Size) -> Roll {
  Roll { founder_count, notices: [], first_at: Map(), open_counts: [founder_count] }
}

// Whether the notice is among the first `count`.
fn Roll.had(self, count: Size, notice: Notice) -> Bool {
  proved require count <= @notices.size
  claim result == @notices[..count].has(notice)

  @first_at.get(notice) is some(at) and at < count
}

// Whether the office was open after the first `count` notices.
pub fn Roll.was_open(self, count: Size, id: OfficeId) -> Bool {
  require count <= @notices.size
  claim result == is_open(@founder_count, @notices[..count], id)

  (id < @founder_count or @had(count, :open(id))) and not @had(count, :close(id))
}

fn Roll.is_open(self, id: OfficeId) -> Bool {
  claim result == is_open(@founder_count, @notices, id)

  @was_open(@notices.size, id)
}

// Closing is for good, even if it comes before the opening.
fn Roll.is_open_after(self, notice: Notice, id: OfficeId) -> Bool {
  claim result == is_open(@founder_count, @notices + [notice], id)

  if notice.office() != id { return @is_open(id) }
  notice is :open(_) and not @first_at.has(:close(id))
}

fn Roll.open_count_after(self, notice: Notice) -> Size {
  claim result == open_offices(@founder_count, @notices + [notice]).size()

  id = notice.office()
  @open_counts[@notices.size] - Int(@is_open(id)) + Int(@is_open_after(notice, id))
}

// Returns false if the notice repeats an earlier one, and so changes nothing.
pub fn Roll.add(edit self, notice: Notice) -> ignorable Bool {
  claim @notices == old @notices + [notice] and result == not (old @notices).has(notice)

  @open_counts.push(@open_count_after(notice))
  is_new = not @first_at.has(notice)
  if is_new { @first_at[notice] = @notices.size }
  @notices.push(notice)
  is_new
}

// Whether the group would have more than half of the open offices after one more notice.
pub fn Roll.allows(self, members: Set<OfficeId>, notice: Notice) -> Bool {
  claim result == is_majority(members, @founder_count, @notices + [notice])

  2 * members.count(id => @is_open_after(notice, id)) > @open_count_after(notice)
}

fn Roll.was_majority(self, count: Size, members: Set<OfficeId>) -> Bool {
  proved require count <= @notices.size
  claim result == is_majority(members, @founder_count, @notices[..count])

  2 * members.count(id => @was_open(count, id)) > @open_counts[count]
}

// Whether the group has more than half of the open offices after the first `start` notices, and
// after each further one.
pub fn Roll.is_majority_from(self, members: Set<OfficeId>, start: Size) -> Bool {
  claim result == is_majority_from(members, @founder_count, @notices, start)

  // Each line of groups asks this of every group, so it mustn't rebuild the roll.
  claim never allocates

  for count in start..@notices.size + 1 {
    if not @was_majority(count, members) { return false }
  }

  true
}
