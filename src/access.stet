// Who may do what. Every member may use every pattern, but only its designer may change it.
// What a sewer has printed is theirs alone.
import error
import server/http { SignedIn }
import server/private_rows { Reader }
import server/saved_state { Tx }
import ./layout { Cell, Revision }
import ./state { Pattern, State }

pub fn pattern_to_change(state: State, tx: Tx, id: Str) -> Pattern {
  pattern = error.found(state.patterns.get(id))
  if pattern.designer != tx.user_id {
    fail error.forbidden("only its designer can change a pattern", code: "not_designer")
  }

  pattern
}

pub fn printed_by_caller(state: State, caller: SignedIn<Text>, id: Str) -> Map<Cell, Revision> {
  claim every cell: Cell { result.get(cell) == state.printout(caller.id, id, cell) }

  printed_by(state, private_rows.read_as(caller.id), id)
}

// The same, for the member whom a change is made for.
pub fn printed_by_writer(state: State, tx: Tx, id: Str) -> Map<Cell, Revision> {
  printed_by(state, private_rows.read_as(tx.user_id), id)
}

fn printed_by(state: State, reader: Reader, id: Str) -> Map<Cell, Revision> {
  stored = state.printed.get((reader.owner, id)) else return Map()
  printed = stored.read(reader) else panic("a row of printed sheets is kept under its owner")
  printed.revisions
}
