// Proofs that no GET depends on what someone else has printed, and that no plan or list of printed
// sheets depends on a draft or on someone else's unpublished pattern. Nothing calls them. Add each
// new reply that reads `State.printed`.
import server/http { SignedIn }
import server/private_rows { Private }
import ../plans
import ../prints
import ../state { Printed, PrintedKey, State }

type Outcome<T, E> = replied(T) | refused(E)

fn outcome<T, E>(reply: fn() -> T fails E) -> Outcome<T, E> {
  :replied(reply() catch failure { return :refused(failure) })
}

// Whatever another sewer records or forgets, the caller gets the same plan and the same list of
// printed sheets, or the same refusals.
pub fn keeps_printouts_secret(
  edit state: State,
  caller: SignedIn<Text>,
  id: Str,
  choices: [Text],
  other_key: PrintedKey,
  other_row: Private<Printed>?,
) -> ProofOnly<Bool> fails nothing {
  claim result

  (other_sewer, _) = other_key
  if other_sewer == caller.id { return proof_only(true) }
  plan = outcome(() => plans.plan_for(state, caller, id, choices))
  list = outcome(() => prints.printouts_for(state, caller, id))

  if other_row is some(row) {
    state.printed.put(other_key, row)
  } else {
    state.printed.remove(other_key)
  }

  later_plan = outcome(() => plans.plan_for(state, caller, id, choices))
  later_list = outcome(() => prints.printouts_for(state, caller, id))
  proof_only(identical(plan, later_plan) and identical(list, later_list))
}

// Whatever anyone has staged, the caller gets the same plan and the same list of printed sheets, or
// the same refusals.
pub fn keeps_drafts_secret(
  edit state: State,
  caller: SignedIn<Text>,
  id: Str,
  choices: [Text],
  other: State,
) -> ProofOnly<Bool> fails nothing {
  claim result

  plan = outcome(() => plans.plan_for(state, caller, id, choices))
  list = outcome(() => prints.printouts_for(state, caller, id))

  state.draft_sheets = copy other.draft_sheets
  state.draft_pieces = copy other.draft_pieces

  later_plan = outcome(() => plans.plan_for(state, caller, id, choices))
  later_list = outcome(() => prints.printouts_for(state, caller, id))
  proof_only(identical(plan, later_plan) and identical(list, later_list))
}

// Someone else's unpublished pattern gets the very refusals that it would if it didn't exist.
pub fn keeps_unpublished_secret(
  edit state: State,
  caller: SignedIn<Text>,
  id: Str,
  choices: [Text],
) -> ProofOnly<Bool> fails nothing {
  claim result

  pattern = state.patterns.get(id) else return proof_only(true)
  if pattern.is_published or pattern.designer == caller.id { return proof_only(true) }
  plan = outcome(() => plans.plan_for(state, caller, id, choices))
  list = outcome(() => prints.printouts_for(state, caller, id))

  state.patterns.remove(id)

  later_plan = outcome(() => plans.plan_for(state, caller, id, choices))
  later_list = outcome(() => prints.printouts_for(state, caller, id))
  proof_only(identical(plan, later_plan) and identical(list, later_list))
}
