// Splits up what each of an office's handlers claims.
import ../office { Message, Office, Output }
import ./changes { is_exact }
import ./facts
import ./sequence { keeps_in_order }
import ./step { reports_true_yellow }

// Where a handler has many paths, the prover reaches its limit on the whole of `has_handled`,
// though it can prove each part. A call of this lemma makes each `require` a goal of its own.
pub proof fn in_parts(before: Office, heard: Message?, after: Office, out: Output) {
  spec sent = out.messages

  require is_exact(out.changes, before.history.colors, after.history.colors)
  require reports_true_yellow(before, heard, after, out.changes)

  require step.is_yellow_step(before, heard, after, sent)
  require step.is_order_step(before, heard, after)
  require step.is_majority_step(before, heard, after)
  require step.is_exchange_step(before, heard, after)
  require step.is_green_step(before, heard, after)
  require every message in sent {
    step.stands_behind(after, message, step.learned(before, heard))
  }

  require step.is_step(before, heard, after, sent)

  require facts.remembers(before, after)
  require facts.passes_on(before, heard, after, sent)
  require every message in sent { facts.fits_its_role(before, after, message) }
  require not facts.is_caught_up(before) or facts.is_caught_up(after)
  require facts.does_its_part(before, heard, after, sent)

  require keeps_in_order(before, heard, after, sent)

  claim after.has_handled(before, heard, out)
}
