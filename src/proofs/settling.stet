// Why the messages run out. Each can begin a chain of answers, and any answer begins a shorter one.
// So a step by all the offices shortens the longest chain that the mail can begin.
import ../mail { Mail }
import ../office { Message }
import ../office_id { OfficeId }

// How long a chain of messages this one can begin, counting itself.
pub spec fn chain_length(message: Message) -> Int {
  match message.body {
    :request(:report(_) | :submit(_)) => 4
    :bulletin(:merged(_) | :place(_, _)) => 3
    :request(:stored(_)) => 2
    :bulletin(:finalize(_) | :share(_)) => 1
  }
}

pub spec fn is_below(messages: [Message], limit: Int) -> Bool {
  every message in messages { chain_length(message) < limit }
}

pub spec fn is_below_after(messages: [Message], skipped: Int, limit: Int) -> Bool {
  every at, message in messages { at < skipped or chain_length(message) < limit }
}

pub spec fn is_all_below(mail: Mail, limit: Int) -> Bool {
  every id: OfficeId { is_below(mail.waiting(id), limit) }
}

// This is 0 if there's no mail.
pub spec fn longest_chain(mail: Mail) -> Int {
  opaque

  claim 0 <= result <= 4 and is_all_below(mail, result + 1)
  claim every limit in 1..=4 {
    if is_all_below(mail, limit) { result < limit }
  }

  for limit in 1..=4 {
    if is_all_below(mail, limit) { return limit - 1 }
  }

  4
}

// The office has read its first `count` messages, and any that were added begin chains below the
// limit.
pub spec fn has_read(earlier: Mail, mail: Mail, reader: OfficeId, count: Int, limit: Int) -> Bool {
  every id: OfficeId {
    gone = if id == reader { count } else { 0 }
    before = earlier.waiting(id)
    0 <= gone <= before.size
      and before[gone..].is_prefix_of(mail.waiting(id))
      and is_below_after(mail.waiting(id), before.size - gone, limit)
  }
}
