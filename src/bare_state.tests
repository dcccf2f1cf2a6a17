// For tests that change a State with no server around it. "ruth" is the head butcher's id, and any
// other is a cutter's.
import server/saved_state { Tx }
import ./roles { Role }
import ./state { State }

pub fn tx_of(user_id: Str, at: Moment = Moment.epoch()) -> Tx {
  role = if user_id == "ruth" { Role.head_butcher } else { Role.cutter }
  saved_state.fake_tx(user_id, at, role.rank())
}

// Names the first of the store's rules that a change breaks, or returns "" if it would be saved.
pub fn broken_rule(before: State, after: State, edit tx: Tx) -> Text {
  saved_state.run_rules(before, after, edit tx)
  if tx.broken_rule is some(broken) { "{broken}" } else { "" }
}
