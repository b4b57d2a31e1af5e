// Who may do what. Every member may use every published pattern, but only its designer may change
// it. An unpublished pattern is its designer's alone, and so is what a sewer has printed.
import error
import server/http { SignedIn }
import server/private_rows { Reader }
import server/saved_state { Tx }
import ./layout { Cell, Revision }
import ./state { Pattern, State }

pub fn may_use(member: Str, pattern: Pattern) -> Bool {
  pattern.is_published or pattern.designer == member
}

// Someone else's unpublished pattern gets the same 404 as one that doesn't exist.
pub fn pattern_to_use(state: State, member: Str, id: Str) -> Pattern {
  pattern = state.patterns.get(id) else fail error.not_found()
  if not may_use(member, pattern) { fail error.not_found() }
  pattern
}

pub fn pattern_to_change(state: State, tx: Tx, id: Str) -> Pattern {
  pattern = pattern_to_use(state, tx.user_id, id)
  if pattern.designer != tx.user_id {
    fail error.forbidden("only its designer can change a pattern", code: "not_designer")
  }

  pattern
}

pub fn printed_by_caller(state: State, caller: SignedIn<Text>, id: Str) -> Map<Cell, Revision> {
  claim every cell: Cell { result.get(cell) == state.printout(caller.id, id, cell) }

  printed_by(state, private_rows.read_as(caller.id), id)
}

// The same, for the member whom a change is made for.
pub fn printed_by_writer(state: State, tx: Tx, id: Str) -> Map<Cell, Revision> {
  printed_by(state, private_rows.read_as(tx.user_id), id)
}

fn printed_by(state: State, reader: Reader, id: Str) -> Map<Cell, Revision> {
  stored = state.printed.get((reader.owner, id)) else return Map()
  printed = stored.read(reader) else panic("a row of printed sheets is kept under its owner")
  printed.revisions
}
