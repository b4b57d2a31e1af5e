// Adding, listing and deleting patterns, and hiding the unpublished ones.
import tasks
import server/scenarios { anonymous, wait }
import ./samples {
  Design, add_pattern, costume_with_needed_sheets, cuff, grid_8_by_10, pattern_json,
  robe_with_needed_sheets, sleeve, unpublished_cape,
}
import ./steps {
  catalog_pages, expect_refusal, print_piece, record_plan, restart, sign_up, stage, upload,
  with_server,
}

with scenarios

test "a pattern needs a member and a possible grid" {
  with_server(() => {
    (ann, good) = (sign_up("ann"), pattern_json(Design {}))
    expect ann.post("/patterns", good).status() == 201
    expect anonymous().post("/patterns", good).status() == 401
    for (from, to) in [
      (`"rows":8`, `"rows":0`),
      (`"rows":8,"columns":10`, `"rows":11,"columns":91`),
      (":10.00", ":210"),
      (":6.35", ":256.35"),
      (":6.35", ":-1"),
      (":6.35", ":6.351"),
      ("210.00", "2000.01"),
    ] {
      expect ann.post("/patterns", good.replace(from, to)).status() == 400
    }
  })
}

test "a pattern isn't added, and so published, if `draft` is mistyped" {
  with_server(() => {
    ann = sign_up("ann")
    other_fields = pattern_json(Design {})[1..]
    for field in [`"Draft":true`, `"draft":"true"`, `"draft":null`] {
      expect ann.post("/patterns", "\{{field},{other_fields}").status() == 400
    }
  })
}

test "any member can browse the catalog, but only a designer can delete from it" {
  with_server(() => {
    (ann, bo) = (sign_up("ann"), sign_up("bo"))
    cape = add_pattern(ann, Design { title: "Cape" })
    hat = add_pattern(ann, Design { title: "Hat" })
    restart()

    first = bo.get("/patterns?limit=1")
    expect first.int_at("patterns.size") == 1 and first.text_at("patterns.0.title") == "Cape"
    expect bo.get("/patterns?from={first.text_at("next")}").text_at("patterns.0.title") == "Hat"
    expect bo.get(cape).json_at("grid") == grid_8_by_10
    expect anonymous().get(cape).status() == 401

    expect bo.delete(cape).status() == 403
    expect ann.delete(cape).status() == 204
    expect bo.get(cape).status() == 404 and bo.get(hat).status() == 200
  })
}

test "a page of the catalog has 50 patterns, unless it's given a limit of 1 to 200" {
  with_server(() => {
    (ann, bo) = (sign_up("ann"), sign_up("bo"))
    _ = add_pattern(ann, robe_with_needed_sheets)
    for _ in 0..50 { _ = add_pattern(ann) }

    (usual, longest) = (bo.get("/patterns"), bo.get("/patterns?limit=200"))
    expect usual.int_at("patterns.size") == 50 and usual.json_at("next") != "null"
    expect longest.int_at("patterns.size") == 51 and longest.json_at("next") == "null"
    for limit in [0, 201] {
      expect_refusal(bo.get("/patterns?limit={limit}"), "400 bad_request", :field("limit"))
    }
  })
}

test "others' unpublished patterns leave no gap in the catalog, and no extra page" {
  with_server(() => {
    (ann, bo) = (sign_up("ann"), sign_up("bo"))
    for i in 1..=9 {
      _ = add_pattern(ann, Design { title: "{i}", is_draft: i % 2 == 1 })
    }

    expect catalog_pages(bo, limit: 2) == ["2 4", "6 8"]
    expect catalog_pages(ann, limit: 4) == ["1 2 3 4", "5 6 7 8", "9"]
  })
}

test "an unpublished pattern works as usual for its designer, and is absent for others" {
  with_server(() => {
    (ann, bo) = (sign_up("ann"), sign_up("bo"))
    cape = add_pattern(ann, unpublished_cape)
    expect ann.put("{cape}/pieces/sleeve", sleeve).status() == 204
    for cell in ["1/1", "2/1"] { expect upload(ann, cape, cell, cell).status() == 200 }
    print_piece(ann, cape, "sleeve:S")
    restart()

    for (method, route, body, status) in [
      ("GET", "", "", 200),
      ("GET", "/plan?piece=sleeve:S", "", 200),
      ("GET", "/pieces/sleeve", "", 200),
      ("PUT", "/pieces/sleeve", sleeve, 204),
      ("PUT", "/pieces/hood", cuff, 204),
      ("DELETE", "/pieces/sleeve", "", 204),
      ("GET", "/sheets/1/1/1", "", 200),
      ("PUT", "/sheets/1/1", "%PDF-1.7", 200),
      ("GET", "/sheets/1/1/1", "", 410),
      ("DELETE", "/sheets/2/1", "", 204),
      ("DELETE", "/sheets/2/1", "", 404),
      ("GET", "/printed", "", 200),
      ("POST", "/printed", `{"sheets":[{"row":1,"column":1,"revision":2}]}`, 204),
      ("DELETE", "/printed/1/1", "", 204),
      ("DELETE", "/printed", "", 204),
      ("PUT", "/draft/sheets/1/1", "%PDF-1.7", 204),
      ("GET", "/draft/sheets/1/1", "", 200),
      ("PUT", "/draft/pieces/cuff", cuff, 204),
      ("GET", "/draft/pieces/cuff", "", 200),
      ("DELETE", "/draft/pieces/cuff", "", 204),
      ("GET", "/draft", "", 200),
      ("POST", "/draft/publish", "", 409),
      ("DELETE", "/draft", "", 204),
      ("DELETE", "", "", 204),
    ] {
      absent = bo.call(method, "/patterns/nothing{route}", body)
      hidden = bo.call(method, "{cape}{route}", body)
      expect (method, route, hidden.status(), hidden.body) == (method, route, 404, absent.body)
      expect (method, route, ann.call(method, "{cape}{route}", body).status())
        == (method, route, status)
    }
  })
}

test "a draft's rows and files go with its pattern, or with its designer" {
  with_server(() => {
    ann = sign_up("ann")
    cape = add_pattern(ann, unpublished_cape)
    stage(ann, cape, "1/1", "a secret sheet")
    expect ann.put("{cape}/draft/pieces/cuff", cuff).status() == 204
    tables = ["draft_sheets", "draft_pieces"]
    expect tables.all(name => scenarios.stored_rows(name).size == 1)
    expect scenarios.count_files_containing("a secret sheet") == 1

    expect ann.delete(each(cape, "/me")).status() == 204
    wait(10m)
    expect tables.all(name => scenarios.stored_rows(name).is_empty())
    expect scenarios.count_files_containing("a secret sheet") == 0
  })
}

test "what races a pattern's deletion is saved before it, or refused" {
  with_server(() => {
    (ann, bo) = (sign_up("ann"), sign_up("bo"))
    pattern = add_pattern(ann, costume_with_needed_sheets)
    plan = bo.get("{pattern}/plan?piece=sleeve:S")
    statuses = simulate(only: [], () => tasks.map_index(4, i => {
      reply = match i {
        0 => upload(ann, pattern, "3/3", "new")
        1 => ann.put("{pattern}/pieces/hood", cuff)
        2 => record_plan(bo, pattern, plan)
        else => ann.delete(pattern)
      }

      reply.status()
    }))

    expect statuses[0] is 200 | 404 and statuses[1] is 204 | 404 and statuses[2] is 204 | 404
    expect statuses[3] == 204 and bo.get(pattern).status() == 404
  })
}
