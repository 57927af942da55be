// What the proofs need to know of a cluster's past. No code keeps any of it.
import ../office { Message }
import ./transition { Transition }
import ./world { Arrivals, Bases, Holdings }

// Every message, what each office held in each group and brought to it, and what each majority
// began from.
pub spec data Ledger { sent: List<Message>, holdings: Holdings, arrivals: Arrivals, bases: Bases }

pub spec fn Ledger.after(self, transition: Transition) -> Ledger {
  now = transition.now()
  Ledger {
    sent: @sent + transition.sent,
    holdings: now.holdings,
    arrivals: now.arrivals,
    bases: now.bases,
  }
}
