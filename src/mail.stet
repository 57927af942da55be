// The messages that are on their way to each office, in the order that they'll arrive.
import ./office { Message, Office }
import ./office_id { OfficeId }

// A leader's bulletin is shared among its recipients.
pub type Mail { inboxes: List<Deque<Frozen<Message>>> }

pub spec fn Mail.waiting(self, id: OfficeId) -> [Message] {
  opaque
  if id < @inboxes.size { @inboxes[id].items().map(message => message.value) } else { [] }
}

// A leader writes to all the other members, and they write only to it.
pub spec fn writes_to(sender: Office, id: OfficeId) -> Bool {
  if sender.is_leader() {
    sender.group.members.has(id) and id != sender.id
  } else {
    id == sender.group.leader
  }
}

pub fn Mail.new(office_count: Size) -> Mail {
  claim every id: OfficeId { result.waiting(id).is_empty() }

  Mail { inboxes: List.filled_by(office_count, _ => Deque()) }
}

pub fn Mail.add_inbox(edit self) {
  claim every id: OfficeId { identical(@waiting(id), (old self).waiting(id)) }

  @inboxes.push(Deque())
}

pub fn Mail.is_empty(self) -> Bool {
  claim result == every id: OfficeId { @waiting(id).is_empty() }

  @inboxes.all(inbox => inbox.is_empty())
}

pub fn Mail.count(self, id: OfficeId) -> Size {
  claim result == @waiting(id).size

  @inboxes[id].size
}

pub spec fn Mail.differs_only_at(self, earlier: Mail, id: OfficeId) -> Bool {
  every other: OfficeId {
    other == id or identical(@waiting(other), earlier.waiting(other))
  }
}

pub spec fn Mail.has_taken(self, earlier: Mail, id: OfficeId, message: Message) -> Bool {
  @differs_only_at(earlier, id) and identical([message] + @waiting(id), earlier.waiting(id))
}

pub spec fn Mail.has_only_lost(self, earlier: Mail, id: OfficeId) -> Bool {
  @differs_only_at(earlier, id) and every message in @waiting(id) {
    any had in earlier.waiting(id) { identical(had, message) }
  }
}

// The messages are last in the inbox of each office that the sender writes to.
pub spec fn Mail.has_sent(self, earlier: Mail, sender: Office, messages: [Message]) -> Bool {
  every id: OfficeId {
    identical(@waiting(id), earlier.waiting(id) + if writes_to(sender, id) { messages } else { [] })
  }
}

pub fn Mail.take_next(edit self, id: OfficeId) -> Frozen<Message> {
  proved require not @waiting(id).is_empty()
  claim @has_taken(old self, id, result.value)

  @inboxes[id].pop_front() else panic("only a change of group loses messages")
}

// Loses all the messages that are waiting for the office.
pub fn Mail.discard(edit self, id: OfficeId) {
  claim @differs_only_at(old self, id) and @waiting(id).is_empty()

  @inboxes[id].clear()
}

pub fn Mail.send(edit self, sender: Office, take messages: List<Message>) {
  claim @has_sent(old self, sender, old messages)

  for message in take messages { @post(sender, Frozen.of(message)) }
}

fn Mail.post(edit self, sender: Office, message: Frozen<Message>) {
  claim @has_sent(old self, sender, [message.value])

  if not sender.is_leader() { return @push(sender.group.leader, message) }
  for member in sender.group.members {
    if member != sender.id { @push(member, message) }
  }
}

fn Mail.push(edit self, id: OfficeId, message: Frozen<Message>) {
  claim @differs_only_at(old self, id)
    and identical(@waiting(id), (old self).waiting(id) + [message.value])

  @inboxes[id].push_back(message)
}
