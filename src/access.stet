// Who may do what. Every member may use every pattern, but only its designer may change it.
import error
import server/saved_state { Tx }
import ./state { Pattern, State }

pub fn pattern_to_change(state: State, tx: Tx, id: Str) -> Pattern {
  pattern = error.found(state.patterns.get(id))
  if pattern.designer != tx.user_id {
    fail error.forbidden("only its designer can change a pattern", code: "not_designer")
  }

  pattern
}
