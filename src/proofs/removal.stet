// A proof that removing a sheet leaves alone the plans that don't need it. Nothing calls it.
import server/http { SignedIn }
import ../layout { Cell }
import ../plans { PlanView, is_needed }
import ../state { SheetKey, State }

// Removing a sheet that a plan doesn't need changes neither whether it's refused, nor which sheets
// it says to print.
pub fn outlasts_removal(
  edit state: State,
  caller: SignedIn<Text>,
  id: Str,
  choices: [Text],
  removed: SheetKey,
) -> ProofOnly<Bool> fails nothing {
  claim result

  (_, removed_id, removed_cell) = removed
  spec is_affected = removed_id == id and is_needed(state, id, choices, removed_cell)
  before: PlanView? = plans.plan_for(state, caller, id, choices) catch _ { none }
  _ = state.remove_sheet(removed)
  after: PlanView? = plans.plan_for(state, caller, id, choices) catch _ { none }

  prove every cell: Cell {
    is_needed(state, id, choices, cell) == is_needed(old state, id, choices, cell)
  }

  spec has_same_sheets = every cell: Cell {
    every revision: Int {
      tells_to_print(before, cell, revision) == tells_to_print(after, cell, revision)
    }
  }

  proof_only(is_affected or ((before is none) == (after is none) and has_same_sheets))
}

spec fn tells_to_print(plan: PlanView?, cell: Cell, revision: Int) -> Bool {
  plan is some(view) and any link in view.to_print {
    link.row == cell.row and link.column == cell.column and link.revision == revision
  }
}
