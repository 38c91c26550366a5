// Proves that what a gate or an engineer reads doesn't depend on anyone else's gate code. Nothing
// calls this code. It trusts the handlers to send what replies.stet returns, and access.stet to
// keep each engineer to their own days.
import error
import ../replies
import ../state { Code, DayKey, PassKey, State }

// Each reply that a gate or an engineer is sent from the stored data. Add a case for a new one.
pub type Reply = visits(site: Text) | entry(DayKey) | history(DayKey, from: Text) | day(DayKey)

type Outcome =
  | visits(replies.Visits)
  | entry(replies.GateView)
  | history(replies.History)
  | day(replies.DayView)
  | refused(error.Error)

fn outcome_of(state: State, reply: Reply) -> Outcome {
  {
    match reply {
      :visits(site) => :visits(replies.visits(state, site))
      :entry(key) => :entry(replies.gate_view(state, key))
      :history(key, from) => :history(replies.history_page(state, key, from))
      :day(key) => :day(replies.day_view(state, key))
    }
  } catch refusal {
    :refused(refusal)
  }
}

// A code's digits make no difference to any of those replies, or to a refusal, except for the day
// that the code belongs to.
pub fn code_changes_no_reply(
  edit state: State,
  reply: Reply,
  secret: PassKey,
  other_digits: Text,
) -> ProofOnly<Bool> fails nothing {
  claim result

  code = state.codes.get(secret) else return proof_only(true)
  if reply == :day((secret.0, secret.1)) { return proof_only(true) }

  before = outcome_of(state, reply)
  state.codes.put(secret, Code { ..code, digits: other_digits })
  after = outcome_of(state, reply)
  proof_only(identical(before, after))
}
