// The routes for a draft as a whole. Those that stage a sheet or a piece are with the other routes
// for sheets and pieces.
import server/http { Request, Response, SignedIn }
import server/verbs { Verbs }
import ./access
import ./state { database }

pub fn add_routes(edit router: http.Router<Text>) {
  router.write("DELETE /patterns/:id/draft", discard)
}

fn discard(caller: SignedIn<Text>, request: Request, id: Str) -> Response {
  database.write(request, caller, (state, tx) => {
    _ = access.pattern_to_change(state, tx, id)
    state.empty_draft(tx.user_id, id)
    http.empty(204)
  })
}
