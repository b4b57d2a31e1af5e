// A proof that no GET depends on what someone else has printed. Nothing calls it. Add each new
// reply that reads `State.printed`.
import server/http { SignedIn }
import server/private_rows { Private }
import ./plans
import ./prints
import ./state { Printed, State }

type Outcome<T, E> = replied(T) | refused(E)

fn outcome<T, E>(reply: fn() -> T fails E) -> Outcome<T, E> {
  :replied(reply() catch failure { return :refused(failure) })
}

// Whatever another sewer records or forgets, the caller gets the same plan and the same list of
// printed sheets, or the same refusals.
pub fn keeps_printouts_secret(
  edit state: State,
  caller: SignedIn<Text>,
  id: Str,
  choices: [Text],
  other_key: (Text, Text),
  other_row: Private<Printed>?,
) -> ProofOnly<Bool> fails nothing {
  claim result

  if other_key.0 == caller.id { return proof_only(true) }
  plan = outcome(() => plans.plan_for(state, caller, id, choices))
  list = outcome(() => prints.printouts_for(state, caller, id))

  if other_row is some(row) {
    state.printed.put(other_key, row)
  } else {
    state.printed.remove(other_key)
  }

  later_plan = outcome(() => plans.plan_for(state, caller, id, choices))
  later_list = outcome(() => prints.printouts_for(state, caller, id))
  proof_only(identical(plan, later_plan) and identical(list, later_list))
}
