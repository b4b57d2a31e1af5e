// Who may do what. Every member may use every published pattern, but only its designer may change
// it. A draft and an unpublished pattern are the designer's alone, and what a sewer has printed is
// theirs alone.
import error
import server/http { SignedIn }
import server/private_rows { Reader }
import server/saved_state { Tx }
import ./drafting { Draft }
import ./layout { Cell, Revision }
import ./state { Pattern, State }

pub fn may_use(member: Str, pattern: Pattern) -> Bool {
  pattern.is_published or pattern.designer == member
}

// Someone else's unpublished pattern gets the same 404 as one that doesn't exist.
pub fn pattern_to_use(state: State, member: Str, id: Str) -> Pattern {
  pattern = state.patterns.get(id) else fail error.not_found()
  if not may_use(member, pattern) { fail error.not_found() }
  pattern
}

pub fn pattern_to_change(state: State, tx: Tx, id: Str) -> Pattern {
  own_pattern(state, tx.user_id, id)
}

fn own_pattern(state: State, member: Str, id: Str) -> Pattern {
  pattern = pattern_to_use(state, member, id)
  if pattern.designer != member {
    fail error.forbidden("only its designer can change a pattern", code: "not_designer")
  }

  pattern
}

// The draft is that of the member's own pattern, and has that pattern's grid.
spec fn is_own_draft(state: State, member: Str, id: Str, draft: Draft) -> Bool {
  pattern = state.patterns.row(id) else return false
  pattern.designer == member
    and draft.designer() == member
    and draft.id == id
    and draft.layout == pattern.layout
}

pub fn draft_for_caller(state: State, caller: SignedIn<Text>, id: Str) -> Draft {
  claim if succeeds { is_own_draft(state, caller.id, id, result) }

  Draft(private_rows.read_as(caller.id), id, own_pattern(state, caller.id, id).layout)
}

// The same, for the member whom a change is made for.
pub fn draft_for_writer(state: State, tx: Tx, id: Str) -> Draft {
  claim if succeeds { is_own_draft(state, tx.user_id, id, result) }

  Draft(private_rows.read_as(tx.user_id), id, own_pattern(state, tx.user_id, id).layout)
}

pub fn printed_by_caller(state: State, caller: SignedIn<Text>, id: Str) -> Map<Cell, Revision> {
  claim every cell: Cell { result.get(cell) == state.printout((caller.id, id), cell) }

  printed_by(state, private_rows.read_as(caller.id), id)
}

// The same, for the member whom a change is made for.
pub fn printed_by_writer(state: State, tx: Tx, id: Str) -> Map<Cell, Revision> {
  printed_by(state, private_rows.read_as(tx.user_id), id)
}

fn printed_by(state: State, reader: Reader, id: Str) -> Map<Cell, Revision> {
  stored = state.printed.get((reader.owner, id)) else return Map()
  printed = stored.read(reader) else panic("a row of printed sheets is kept under its owner")
  printed.revisions
}
