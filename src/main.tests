// Searches of the whole server, which find a new route by themselves. Each feature's own tests are
// in src/scenes/.
import server/access_test { Customer }
import server/request_search
import server/scenarios { anonymous }
import server/two_worlds
import ./scenes/samples { Design, add_pattern, costume_with_needed_sheets, cuff, pattern_json }
import ./scenes/steps { log_in, record_plan, sign_up, stage, upload, with_server }

// Gives the searches below a working request for each route that they can't guess one for.
fn set_up_customer(name: Str) -> Customer {
  (owner, spare) = (sign_up(name), log_in(name))
  pattern = add_pattern(owner, costume_with_needed_sheets)
  plan = owner.get("{pattern}/plan?piece=sleeve:S")
  _ = owner.get(plan.text_at("to_print.0.url"))
  _ = record_plan(owner, pattern, plan)
  stage(owner, pattern, "1/1", "staged")
  _ = owner.get("{pattern}/draft/sheets/1/1")
  _ = owner.put("{pattern}/draft/pieces/{name}", cuff)
  _ = owner.get("{pattern}/draft/pieces/{name}")
  _ = sign_up("{name}2").call("DELETE", "/me", "\{\"password\":\"{name}2 password\"}")
  Customer { people: [owner], leavers: [(spare, spare.new_request("POST", "/logout", ""))] }
}

// This fails if a generated request breaks one of `State.rules`, causes a panic or gets a 500.
test "no sequence of requests breaks a rule" (seed: request_search.Seed) with scenarios {
  request_search.run(with_server, seed, set_up_customer)
}

// Ann prints in only one of two worlds. Then Bo, who designed the pattern, and a guest try every
// route, and the test fails if they're sent anything different. They try each of the scene's words
// in each input, so it has as few as it can.
test "nobody else can tell what Ann has printed" with scenarios {
  set_time_limit(5m)
  two_worlds.run(with_server, worlds => {
    (ann, bo) = (sign_up("ann"), sign_up("bo"))
    pattern = add_pattern(bo)
    _ = upload(bo, pattern, "1/1", "1")
    _ = bo.put("{pattern}/pieces/1", `{"outlines":{"1":[[1,1],[1,8],[8,1]]}}`)
    worlds.also_get(["{pattern}/plan?piece=1:1"])
    _ = worlds.secretly(
      owner: ann,
      outsiders: [bo, anonymous()],
      () => ann.post("{pattern}/printed", `{"sheets":[{"row":1,"column":1,"revision":1}]}`),
    )
  })
}

test "nobody else can tell what Ann has staged, or that she has an unpublished pattern"
    with scenarios {
  set_time_limit(5m)
  two_worlds.run(with_server, worlds => {
    (ann, bo) = (sign_up("ann"), sign_up("bo"))
    (pattern, piece) = (add_pattern(ann), `{"outlines":{"1":[[1,1],[1,8],[8,1]]}}`)
    _ = upload(ann, pattern, "1/1", "1")
    _ = ann.put("{pattern}/pieces/1", piece)
    worlds.also_get(["{pattern}/plan?piece=1:1", "/patterns?limit=1"])
    _ = worlds.secretly(owner: ann, outsiders: [bo, anonymous()], () => {
      stage(ann, pattern, "1/1", "2")
      _ = ann.delete("{pattern}/draft/pieces/1")
      ann.post("/patterns", pattern_json(Design { title: "1", is_draft: true }))
    })
  })
}

test "each route keeps members apart, but for the catalog that they share" with scenarios {
  set_time_limit(5m)
  access_test.run(with_server, set_up_customer, [
    :shared("GET /patterns/* except /patterns/:id/draft/*"),
    :shared_input("/patterns/:id/printed/*", "id"),
  ])
}
