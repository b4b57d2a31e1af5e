// These tests run the real server on a simulated network, disk and clock.
import tasks
import server/access_test { Customer }
import server/request_search
import server/scenarios { TestClient, anonymous, wait }
import server/two_worlds
import ./history
import ./scenes/samples {
  Design, add_pattern, correction, costume_with_needed_sheets, cuff, empty_draft, empty_robe,
  empty_tent, large_cuff, longer_sleeve, medium_cuff, pattern_json, piece_json,
  robe_with_every_sheet, robe_with_needed_sheets, small_sleeve, stage_correction,
}
import ./scenes/steps {
  catalog_pages, error_of, expect_refusal, log_in, pdf, print_piece, publish, record_plan,
  record_sheets, remove_sheet, restart, sign_up, stage, to_print, upload, with_server,
}

test "a staged file is checked as any other, and kept until the draft is emptied" with scenarios {
  with_server(() => {
    ann = sign_up("ann")
    pattern = add_pattern(ann)
    draft = "{pattern}/draft"
    for cell in ["9/1", "1/11", "0/1"] { expect upload(ann, draft, cell, "x").status() == 404 }
    expect ann.call_with_bytes("PUT", "{draft}/sheets/1/1", "<html>").status() == 415
    expect ann.get("{draft}/sheets/1/1").status() == 404

    stage(ann, pattern, "1/1", "staged")
    expect upload(ann, pattern, "1/1", "current").int_at("revision") == 1
    restart()
    wait(10m)
    expect ann.get("{draft}/sheets/1/1").body == pdf("staged")
    expect ann.get("{draft}/sheets/1/1").header("content-type") == "application/pdf"

    expect ann.delete(draft).status() == 204 and ann.delete(draft).status() == 204
    expect ann.get("{draft}/sheets/1/1").status() == 404
    expect ann.get("{pattern}/sheets/1/1/1").body == pdf("current")
  })
}

test "a draft shows each piece as drafted, and leaves the real one alone" with scenarios {
  with_server(() => {
    ann = sign_up("ann")
    robe = add_pattern(ann, robe_with_every_sheet)
    (real, drafted) = ("{robe}/pieces/cuff", "{robe}/draft/pieces/cuff")
    before = ann.get(real).body
    expect ann.get(drafted).body == before
    expect ann.delete(drafted).status() == 204
    expect ann.get(drafted).status() == 404 and ann.delete(drafted).status() == 204
    expect ann.put(drafted, small_sleeve).status() == 204
    expect ann.get(drafted).body == ann.get("{robe}/pieces/sleeve").body
    expect ann.get(real).body == before

    // A piece that's only in the draft is just dropped, so it doesn't hide one that's added later.
    hood = "3%2F4%20hood"
    expect ann.put("{robe}/draft/pieces/{hood}", medium_cuff).status() == 204
    expect ann.get("{robe}/pieces/{hood}").status() == 404
    expect ann.delete("{robe}/draft/pieces/{hood}").status() == 204
    expect ann.put("{robe}/pieces/{hood}", medium_cuff).status() == 204
    expect ann.get("{robe}/draft/pieces/{hood}").body == before

    expect ann.delete("{robe}/draft").status() == 204 and ann.get(drafted).body == before
  })
}

test "a draft says what publishing would do, and changes nothing for a sewer" with scenarios {
  with_server(() => {
    (ann, bo) = (sign_up("ann"), sign_up("bo"))
    robe = add_pattern(ann, robe_with_needed_sheets)
    print_piece(bo, robe, "sleeve:S")
    pages: List<Text> = [robe, "{robe}/printed"]
    before = pages.map(page => bo.get(page).body)

    names = ["first try", "corrected"].map(text => {
      stage(ann, robe, "1/1", text)
      download = ann.get("{robe}/draft/sheets/1/1")
      expect download.body == pdf(text)
      download.header("content-disposition")
    })

    expect names[0] != names[1]
    stage_correction(ann, robe)
    expect ann.get("{robe}/draft").body == correction
    expect ann.get("{robe}/draft/pieces/cuff").status() == 404
    expect ann.get("{robe}/draft/sheets/2/3").status() == 404

    expect pages.map(page => bo.get(page).body) == before
    expect to_print(bo, robe, "sleeve:S") == "" and to_print(bo, robe, "cuff:M") == "2/3/1"
    expect error_of(bo.get("{robe}/plan?piece=sleeve:M")) == "404 unknown_size"
    expect bo.get("{robe}/sheets/1/1/2").status() == 404
    expect error_of(record_sheets(bo, robe, [`{"row":1,"column":1,"revision":2}`]))
      == "409 not_current"

    // What's staged, and what isn't, get the same refusal.
    for (method, route, body) in [
      ("PUT", "/sheets/1/1", "%PDF-1.7"),
      ("GET", "/sheets/1/1", ""),
      ("GET", "/sheets/2/3", ""),
      ("PUT", "/pieces/sleeve", small_sleeve),
      ("GET", "/pieces/sleeve", ""),
      ("GET", "/pieces/cuff", ""),
      ("DELETE", "/pieces/sleeve", ""),
      ("DELETE", "/pieces/cuff", ""),
      ("GET", "", ""),
      ("POST", "/publish", ""),
      ("DELETE", "", ""),
    ] {
      expect (method, route, error_of(bo.call(method, "{robe}/draft{route}", body)))
        == (method, route, "403 not_designer")
    }

    expect ann.get("{robe}/draft").body == correction
  })
}

test "a draft is published once it has its sheets, and only what changed is reprinted"
    with scenarios {
  with_server(() => {
    (ann, bo) = (sign_up("ann"), sign_up("bo"))
    robe = add_pattern(ann, robe_with_needed_sheets)
    print_piece(bo, robe, "sleeve:S")
    before = bo.get(robe).body
    stage(ann, robe, "1/1", "first try")
    stage_correction(ann, robe)
    expect_refusal(publish(ann, robe), "409 missing_sheet", :ends_with("row 1, column 2"))
    for _ in 0..2 {
      expect bo.get(robe).body == before and ann.get("{robe}/draft").body == correction
      restart()
    }

    stage(ann, robe, "1/2", "new")
    expect publish(ann, robe).status() == 204 and ann.get("{robe}/draft").body == empty_draft
    expect to_print(bo, robe, "sleeve:M") == "1/1/2 1/2/1"
    expect bo.get("{robe}/plan?piece=sleeve:M")
      .json_at("maps.0.sheets.2")
      .starts_with(`{"row":2,"column":1,"revision":1,"printed":true,`)
    expect error_of(bo.get("{robe}/plan?piece=cuff:M")) == "404 unknown_piece"
    wait(10m)
    expect bo.get("{robe}/sheets/1/1/1").status() == 410
    expect bo.get("{robe}/sheets/1/1/2").body == pdf("corrected")
    expect bo.get("{robe}/sheets/2/1/1").body == pdf("2/1")

    stage(ann, robe, "2/1", "discarded")
    expect ann.delete("{robe}/draft").status() == 204 and publish(ann, robe).status() == 204
    expect to_print(bo, robe, "sleeve:S") == "1/1/2"

    stage(ann, robe, "2/1", "staged")
    expect upload(ann, robe, "2/1", "uploaded").int_at("revision") == 2
    expect ann.get("{robe}/draft").json_at("sheets") == `[{"row":2,"column":1,"revision":3}]`
    expect_refusal(publish(ann, robe), "409 overtaken", :contains("row 2, column 1"))
    stage(ann, robe, "2/1", "staged")
    expect publish(ann, robe).status() == 204
    expect bo.get("{robe}/sheets/2/1/3").body == pdf("staged")
  })
}

fn overtaken(designer: TestClient, pattern: Str) -> Text {
  designer.get("{pattern}/draft").json_at("overtaken")
}

const nothing_overtaken = `{"sheets":[],"pieces":[]}`

test "publishing doesn't undo a file that was uploaded after the staged one" with scenarios {
  with_server(() => {
    (ann, bo) = (sign_up("ann"), sign_up("bo"))
    robe = add_pattern(ann, robe_with_needed_sheets)
    print_piece(bo, robe, "sleeve:S")
    stage(ann, robe, "1/1", "staged")
    expect upload(ann, robe, "1/1", "fix").int_at("revision") == 2
    for _ in 0..2 {
      expect_refusal(publish(ann, robe), "409 overtaken", :contains("row 1, column 1"))
      expect ann.get("{robe}/draft").json_at("sheets") == `[{"row":1,"column":1,"revision":3}]`
      expect overtaken(ann, robe) == `{"sheets":[{"row":1,"column":1}],"pieces":[]}`
      restart()
    }

    expect bo.get("{robe}/sheets/1/1/2").body == pdf("fix")
    expect ann.get("{robe}/draft/sheets/1/1").body == pdf("staged")

    stage(ann, robe, "1/1", "staged")
    expect overtaken(ann, robe) == nothing_overtaken and publish(ann, robe).status() == 204
    expect bo.get("{robe}/sheets/1/1/3").body == pdf("staged")
  })
}

test "publishing doesn't remove a piece that was added after its removal was staged"
    with scenarios {
  with_server(() => {
    (ann, bo) = (sign_up("ann"), sign_up("bo"))
    robe = add_pattern(ann, robe_with_needed_sheets)
    print_piece(bo, robe, "sleeve:S")
    (real, drafted) = ("{robe}/pieces/cuff", "{robe}/draft/pieces/cuff")
    expect ann.delete(drafted).status() == 204 and ann.delete(real).status() == 204
    expect ann.delete(drafted).status() == 404
    expect ann.put(real, large_cuff).status() == 204
    expect_refusal(publish(ann, robe), "409 overtaken", :contains("cuff"))
    expect overtaken(ann, robe) == `{"sheets":[],"pieces":["cuff"]}`
    expect to_print(bo, robe, "cuff:L") == "2/3/1"

    expect ann.delete(drafted).status() == 204 and publish(ann, robe).status() == 204
    expect bo.get(robe).json_at("pieces") == `[{"name":"sleeve","sizes":["S"]}]`
  })
}

test "a staged file isn't overtaken by the old file, by its own, or by a removal" with scenarios {
  with_server(() => {
    (ann, bo) = (sign_up("ann"), sign_up("bo"))
    robe = add_pattern(ann, robe_with_needed_sheets)
    print_piece(bo, robe, "sleeve:S")
    for cell in ["2/1", "1/2", "2/3"] { stage(ann, robe, cell, "new {cell}") }
    expect upload(ann, robe, "2/1", "2/1").int_at("revision") == 1
    expect upload(ann, robe, "1/2", "new 1/2").int_at("revision") == 1
    remove_sheet(ann, robe, "2/3")

    expect overtaken(ann, robe) == nothing_overtaken and publish(ann, robe).status() == 204
    for (cell, revision) in [("1/2", 1), ("2/1", 2), ("2/3", 2)] {
      expect bo.get("{robe}/sheets/{cell}/{revision}").body == pdf("new {cell}")
    }
  })
}

test "a new pattern reaches the catalog when it's first published" with scenarios {
  with_server(() => {
    (ann, bo) = (sign_up("ann"), sign_up("bo"))
    cape = add_pattern(ann, Design { ..empty_robe, title: "Cape", is_draft: true })
    expect ann.put("{cape}/pieces/cuff", medium_cuff).status() == 204
    expect ann.get("{cape}/draft").body
      == `{"published":false,"sheets":[],"pieces":[],"removed":[],`
        + `"missing":[{"row":2,"column":3,"needed_by":"cuff:M"}],`
        + `"overtaken":{"sheets":[],"pieces":[]}}`
    expect_refusal(publish(ann, cape), "409 missing_sheet", :ends_with("row 2, column 3"))
    expect catalog_pages(ann, limit: 9) == ["Cape"] and catalog_pages(bo, limit: 9) == [""]

    stage(ann, cape, "2/3", "cuff")
    expect publish(ann, cape).status() == 204 and ann.get("{cape}/draft").body == empty_draft
    expect catalog_pages(bo, limit: 9) == ["Cape"] and to_print(bo, cape, "cuff:M") == "2/3/1"
  })
}

// It's on the first sheet, and has too many corners to check against a tent's grid in a change.
fn slow_piece() -> Text { piece_json(sizes: 3, corners: 2_000) }

test "a pattern that's slow to check is refused, published and repeated like any other"
    with scenarios {
  with_server(() => {
    ann = sign_up("ann")
    tent = add_pattern(ann, empty_tent)
    expect ann.put("{tent}/draft/pieces/wall", slow_piece()).status() == 204
    client = ann.with_header("idempotency-key", "publish")
    expect_refusal(publish(client, tent), "409 missing_sheet", :ends_with("row 1, column 1"))
    stage(ann, tent, "1/1", "wall")
    expect publish(client, tent).status() == 204 and to_print(ann, tent, "wall:2") == "1/1/1"

    // A repeat gets the first reply, and leaves the next draft alone.
    expect ann.put("{tent}/draft/pieces/cuff", medium_cuff).status() == 204
    expect publish(client, tent).status() == 204
    expect_refusal(publish(ann, tent), "409 missing_sheet", :ends_with("row 2, column 3"))
  })
}

test "what races publishing is checked with it, or comes after it" with scenarios {
  with_server(() => {
    ann = sign_up("ann")
    tent = add_pattern(ann, empty_tent)
    expect ann.put("{tent}/pieces/wall", slow_piece()).status() == 204
    stage(ann, tent, "1/1", "wall")
    (method, route, body) = each(
      ("DELETE", "draft", ""),
      ("PUT", "draft/pieces/wall", medium_cuff),
      ("PUT", "draft/pieces/wall", slow_piece().replace("[1,1]", "[400,300]")),
    )
    replies = simulate(only: [], () => tasks.map_index(2, i => {
      if i == 0 { publish(ann, tent) } else { ann.call(method, "{tent}/{route}", body) }
    }))

    expect replies[1].status() == 204
    if replies[0].status() == 204 {
      expect to_print(ann, tent, "wall:0") == "1/1/1"
    } else {
      expect error_of(replies[0]) == "409 missing_sheet"
        and ann.get(tent).int_at("sheets.size") == 0
    }

    // Either way the other request wasn't lost.
    if method == "PUT" {
      expect ann.get("{tent}/draft").json_at("pieces") == `["wall"]`
    }
  })
}

test "a correction that races publishing is never lost" with scenarios {
  with_server(() => {
    ann = sign_up("ann")
    robe = add_pattern(ann, empty_robe)
    expect ann.put("{robe}/pieces/cuff", medium_cuff).status() == 204
    expect ann.delete("{robe}/draft/pieces/cuff").status() == 204
    stage(ann, robe, "2/3", "staged")
    replies = simulate(only: [], () => tasks.map_index(3, i => match i {
      0 => publish(ann, robe)
      1 => upload(ann, robe, "2/3", "fix")
      else => ann.put("{robe}/pieces/cuff", large_cuff)
    }))

    expect replies[0].status() == 204 or error_of(replies[0]) == "409 overtaken"
    expect ann.get(replies[1].text_at("url")).body == pdf("fix")
    expect ann.get(robe).json_at("pieces") == `[{"name":"cuff","sizes":["L"]}]`
  })
}

test "a plan that races publishing is wholly from before it or wholly from after" with scenarios {
  with_server(() => {
    (ann, bo) = (sign_up("ann"), sign_up("bo"))
    robe = add_pattern(ann, robe_with_needed_sheets)
    print_piece(bo, robe, "sleeve:S")
    stage_correction(ann, robe)
    stage(ann, robe, "1/2", "new")
    expect ann.put("{robe}/draft/pieces/sleeve", longer_sleeve.replace("170", "300")).status()
      == 204
    _ = simulate(only: [], () => tasks.map_index(4, i => {
      if i < 2 {
        expect publish(ann, robe).status() == 204
        return
      }

      for _ in 0..5 {
        expect ["", "1/1/2 1/2/1"].has(to_print(bo, robe, "sleeve:S"))
      }
    }))

    expect to_print(bo, robe, "sleeve:S") == "1/1/2 1/2/1"
  })
}

test "whatever fails, a draft is published whole or kept whole" with scenarios {
  with_server(() => {
    ann = sign_up("ann")
    robe = add_pattern(ann, robe_with_needed_sheets)
    print_piece(ann, robe, "sleeve:S")
    stage_correction(ann, robe)
    stage(ann, robe, "1/2", "new")
    (pattern, draft) = (ann.get(robe).body, ann.get("{robe}/draft").body)
    reply = simulate(() => publish(ann, robe))

    if ann.get("{robe}/draft").body != empty_draft {
      expect reply.end is not :status(204)
      expect ann.get(robe).body == pattern and ann.get("{robe}/draft").body == draft
      expect ann.get("{robe}/sheets/1/1/1").body == pdf("1/1")
      expect publish(ann, robe).status() == 204
    }

    expect ann.get(robe).json_at("pieces") == `[{"name":"sleeve","sizes":["S","M"]}]`
    expect to_print(ann, robe, "sleeve:M") == "1/1/2 1/2/1"
    expect ann.get("{robe}/sheets/1/1/2").body == pdf("corrected")
    expect ann.get("{robe}/sheets/1/2/1").body == pdf("new")
  })
}

test "too many pieces are refused ahead of a missing sheet, and that of an overtaken one"
    with scenarios {
  set_time_limit(5m)
  with_server(() => {
    ann = sign_up("ann")
    robe = add_pattern(ann, empty_robe)
    expect ann.put("{robe}/pieces/cuff", medium_cuff).status() == 204
    for name in 0..1_000 {
      expect ann.put("{robe}/draft/pieces/{name}", medium_cuff).status() == 204
    }

    stage(ann, robe, "1/3", "staged")
    expect upload(ann, robe, "1/3", "fix").status() == 200
    expect error_of(publish(ann, robe)) == "409 conflict"

    // A removal is one more change, but dropping a staged piece is one fewer.
    expect ann.delete("{robe}/draft/pieces/cuff").status() == 409
    expect ann.put("{robe}/draft/pieces/0", small_sleeve).status() == 204
    expect ann.delete("{robe}/draft/pieces/1").status() == 204
    expect_refusal(publish(ann, robe), "409 missing_sheet", :ends_with("row 1, column 1"))
  })
}

test "a download that races staging gets one of the files, under that file's name" with scenarios {
  with_server(() => {
    ann = sign_up("ann")
    pattern = add_pattern(ann)
    stage(ann, pattern, "1/1", "old")
    old_name = ann.get("{pattern}/draft/sheets/1/1").header("content-disposition")
    _ = simulate(only: [], () => tasks.map_index(9, i => {
      if i == 0 { return stage(ann, pattern, "1/1", "new") }

      for _ in 0..50 {
        reply = ann.get("{pattern}/draft/sheets/1/1")
        is_old = reply.header("content-disposition") == old_name
        expect reply.body == pdf(if is_old { "old" } else { "new" })
        if not is_old { return }
      }
    }))
  })
}

test "every plan is the model's, whatever came before" (seed: u32) with scenarios {
  set_time_limit(5m)
  with_server(() => history.run(sign_up("ann"), sign_up("bo"), seed, length: 70))
}

// Gives the searches below a working request for each route that they can't guess one for.
fn set_up_customer(name: Str) -> Customer {
  (owner, spare) = (sign_up(name), log_in(name))
  pattern = add_pattern(owner, costume_with_needed_sheets)
  plan = owner.get("{pattern}/plan?piece=sleeve:S")
  _ = owner.get(plan.text_at("to_print.0.url"))
  _ = record_plan(owner, pattern, plan)
  stage(owner, pattern, "1/1", "staged")
  _ = owner.get("{pattern}/draft/sheets/1/1")
  _ = owner.put("{pattern}/draft/pieces/{name}", cuff)
  _ = owner.get("{pattern}/draft/pieces/{name}")
  _ = sign_up("{name}2").call("DELETE", "/me", "\{\"password\":\"{name}2 password\"}")
  Customer { people: [owner], leavers: [(spare, spare.new_request("POST", "/logout", ""))] }
}

// This fails if a generated request breaks a rule in state.stet, causes a panic or gets a 500.
test "no sequence of requests breaks a rule" (seed: request_search.Seed) with scenarios {
  request_search.run(with_server, seed, set_up_customer)
}

// Ann prints in only one of two worlds. Then Bo, who designed the pattern, and a guest try every
// route, and the test fails if they're sent anything different. They try each of the scene's words
// in each input, so it has as few as it can.
test "nobody else can tell what Ann has printed" with scenarios {
  set_time_limit(5m)
  two_worlds.run(with_server, worlds => {
    (ann, bo) = (sign_up("ann"), sign_up("bo"))
    pattern = add_pattern(bo)
    _ = upload(bo, pattern, "1/1", "1")
    _ = bo.put("{pattern}/pieces/1", `{"outlines":{"1":[[1,1],[1,8],[8,1]]}}`)
    worlds.also_get(["{pattern}/plan?piece=1:1"])
    _ = worlds.secretly(
      owner: ann,
      outsiders: [bo, anonymous()],
      () => ann.post("{pattern}/printed", `{"sheets":[{"row":1,"column":1,"revision":1}]}`),
    )
  })
}

test "nobody else can tell what Ann has staged, or that she has an unpublished pattern"
    with scenarios {
  set_time_limit(5m)
  two_worlds.run(with_server, worlds => {
    (ann, bo) = (sign_up("ann"), sign_up("bo"))
    (pattern, piece) = (add_pattern(ann), `{"outlines":{"1":[[1,1],[1,8],[8,1]]}}`)
    _ = upload(ann, pattern, "1/1", "1")
    _ = ann.put("{pattern}/pieces/1", piece)
    worlds.also_get(["{pattern}/plan?piece=1:1", "/patterns?limit=1"])
    _ = worlds.secretly(owner: ann, outsiders: [bo, anonymous()], () => {
      stage(ann, pattern, "1/1", "2")
      _ = ann.delete("{pattern}/draft/pieces/1")
      ann.post("/patterns", pattern_json(Design { title: "1", is_draft: true }))
    })
  })
}

test "each route keeps members apart, but for the catalog that they share" with scenarios {
  set_time_limit(5m)
  access_test.run(with_server, set_up_customer, [
    :shared("GET /patterns/* except /patterns/:id/draft/*"),
    :shared_input("/patterns/:id/printed/*", "id"),
  ])
}
