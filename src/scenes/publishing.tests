// Publishing a draft.
import tasks
import server/scenarios { wait }
import ./samples {
  Design, add_pattern, correction, empty_draft, empty_robe, empty_tent, longer_sleeve, medium_cuff,
  piece_json, robe_with_needed_sheets, small_sleeve, stage_correction,
}
import ./steps {
  catalog_pages, error_of, expect_refusal, pdf, print_piece, publish, restart, sign_up, stage,
  to_print, upload, with_server,
}

with scenarios

// It's on the first sheet, and has too many corners to check against a tent's grid in a change.
fn slow_piece() -> Text { piece_json(sizes: 3, corners: 2_000) }

test "a draft is published once it has its sheets, and only what changed is reprinted" {
  with_server(() => {
    (ann, bo) = (sign_up("ann"), sign_up("bo"))
    robe = add_pattern(ann, robe_with_needed_sheets)
    print_piece(bo, robe, "sleeve:S")
    before = bo.get(robe).body
    stage(ann, robe, "1/1", "first try")
    stage_correction(ann, robe)
    expect_refusal(publish(ann, robe), "409 missing_sheet", :ends_with("row 1, column 2"))
    for _ in 0..2 {
      expect bo.get(robe).body == before and ann.get("{robe}/draft").body == correction
      restart()
    }

    stage(ann, robe, "1/2", "new")
    expect publish(ann, robe).status() == 204 and ann.get("{robe}/draft").body == empty_draft
    expect to_print(bo, robe, "sleeve:M") == "1/1/2 1/2/1"
    expect bo.get("{robe}/plan?piece=sleeve:M")
      .json_at("maps.0.sheets.2")
      .starts_with(`{"row":2,"column":1,"revision":1,"printed":true,`)
    expect error_of(bo.get("{robe}/plan?piece=cuff:M")) == "404 unknown_piece"
    wait(10m)
    expect bo.get("{robe}/sheets/1/1/1").status() == 410
    expect bo.get("{robe}/sheets/1/1/2").body == pdf("corrected")
    expect bo.get("{robe}/sheets/2/1/1").body == pdf("2/1")

    stage(ann, robe, "2/1", "discarded")
    expect ann.delete("{robe}/draft").status() == 204 and publish(ann, robe).status() == 204
    expect to_print(bo, robe, "sleeve:S") == "1/1/2"

    stage(ann, robe, "2/1", "staged")
    expect upload(ann, robe, "2/1", "uploaded").int_at("revision") == 2
    expect ann.get("{robe}/draft").json_at("sheets") == `[{"row":2,"column":1,"revision":3}]`
    expect_refusal(publish(ann, robe), "409 overtaken", :contains("row 2, column 1"))
    stage(ann, robe, "2/1", "staged")
    expect publish(ann, robe).status() == 204
    expect bo.get("{robe}/sheets/2/1/3").body == pdf("staged")
  })
}

test "a new pattern reaches the catalog when it's first published" {
  with_server(() => {
    (ann, bo) = (sign_up("ann"), sign_up("bo"))
    cape = add_pattern(ann, Design { ..empty_robe, title: "Cape", is_draft: true })
    expect ann.put("{cape}/pieces/cuff", medium_cuff).status() == 204
    expect ann.get("{cape}/draft").body
      == `{"published":false,"sheets":[],"pieces":[],"removed":[],`
        + `"missing":[{"row":2,"column":3,"needed_by":"cuff:M"}],`
        + `"overtaken":{"sheets":[],"pieces":[]}}`
    expect_refusal(publish(ann, cape), "409 missing_sheet", :ends_with("row 2, column 3"))
    expect catalog_pages(ann, limit: 9) == ["Cape"] and catalog_pages(bo, limit: 9) == [""]

    stage(ann, cape, "2/3", "cuff")
    expect publish(ann, cape).status() == 204 and ann.get("{cape}/draft").body == empty_draft
    expect catalog_pages(bo, limit: 9) == ["Cape"] and to_print(bo, cape, "cuff:M") == "2/3/1"
  })
}

test "too many pieces are refused ahead of a missing sheet, and that of an overtaken one" {
  set_time_limit(5m)
  with_server(() => {
    ann = sign_up("ann")
    robe = add_pattern(ann, empty_robe)
    expect ann.put("{robe}/pieces/cuff", medium_cuff).status() == 204
    for name in 0..1_000 {
      expect ann.put("{robe}/draft/pieces/{name}", medium_cuff).status() == 204
    }

    stage(ann, robe, "1/3", "staged")
    expect upload(ann, robe, "1/3", "fix").status() == 200
    expect_refusal(
      publish(ann, robe),
      "409 conflict",
      :contains("The pattern has too many pieces."),
    )

    // A removal is one more change, but dropping a staged piece is one fewer.
    expect ann.delete("{robe}/draft/pieces/cuff").status() == 409
    expect ann.put("{robe}/draft/pieces/0", small_sleeve).status() == 204
    expect ann.delete("{robe}/draft/pieces/1").status() == 204
    expect_refusal(publish(ann, robe), "409 missing_sheet", :ends_with("row 1, column 1"))
  })
}

test "a pattern that's slow to check is refused, published and repeated like any other" {
  with_server(() => {
    ann = sign_up("ann")
    tent = add_pattern(ann, empty_tent)
    expect ann.put("{tent}/draft/pieces/wall", slow_piece()).status() == 204
    client = ann.with_header("idempotency-key", "publish")
    expect_refusal(publish(client, tent), "409 missing_sheet", :ends_with("row 1, column 1"))
    stage(ann, tent, "1/1", "wall")
    expect publish(client, tent).status() == 204 and to_print(ann, tent, "wall:2") == "1/1/1"

    // A repeat gets the first reply, and leaves the next draft alone.
    expect ann.put("{tent}/draft/pieces/cuff", medium_cuff).status() == 204
    expect publish(client, tent).status() == 204
    expect_refusal(publish(ann, tent), "409 missing_sheet", :ends_with("row 2, column 3"))
  })
}

test "what races publishing is checked with it, or comes after it" {
  with_server(() => {
    ann = sign_up("ann")
    tent = add_pattern(ann, empty_tent)
    expect ann.put("{tent}/pieces/wall", slow_piece()).status() == 204
    stage(ann, tent, "1/1", "wall")
    (method, route, body) = each(
      ("DELETE", "draft", ""),
      ("PUT", "draft/pieces/wall", medium_cuff),
      ("PUT", "draft/pieces/wall", slow_piece().replace("[1,1]", "[400,300]")),
    )
    replies = simulate(only: [], () => tasks.map_index(2, i => {
      if i == 0 { publish(ann, tent) } else { ann.call(method, "{tent}/{route}", body) }
    }))

    expect replies[1].status() == 204
    if replies[0].status() == 204 {
      expect to_print(ann, tent, "wall:0") == "1/1/1"
    } else {
      expect error_of(replies[0]) == "409 missing_sheet"
        and ann.get(tent).int_at("sheets.size") == 0
    }

    // Either way the other request wasn't lost.
    if method == "PUT" {
      expect ann.get("{tent}/draft").json_at("pieces") == `["wall"]`
    }
  })
}

test "a plan that races publishing is wholly from before it or wholly from after" {
  with_server(() => {
    (ann, bo) = (sign_up("ann"), sign_up("bo"))
    robe = add_pattern(ann, robe_with_needed_sheets)
    print_piece(bo, robe, "sleeve:S")
    stage_correction(ann, robe)
    stage(ann, robe, "1/2", "new")
    expect ann.put("{robe}/draft/pieces/sleeve", longer_sleeve.replace("170", "300")).status()
      == 204
    _ = simulate(only: [], () => tasks.map_index(4, i => {
      if i < 2 {
        expect publish(ann, robe).status() == 204
        return
      }

      for _ in 0..5 {
        expect ["", "1/1/2 1/2/1"].has(to_print(bo, robe, "sleeve:S"))
      }
    }))

    expect to_print(bo, robe, "sleeve:S") == "1/1/2 1/2/1"
  })
}

test "whatever fails, a draft is published whole or kept whole" {
  with_server(() => {
    ann = sign_up("ann")
    robe = add_pattern(ann, robe_with_needed_sheets)
    print_piece(ann, robe, "sleeve:S")
    stage_correction(ann, robe)
    stage(ann, robe, "1/2", "new")
    (pattern, draft) = (ann.get(robe).body, ann.get("{robe}/draft").body)
    reply = simulate(() => publish(ann, robe))

    if ann.get("{robe}/draft").body != empty_draft {
      expect reply.end is not :status(204)
      expect ann.get(robe).body == pattern and ann.get("{robe}/draft").body == draft
      expect ann.get("{robe}/sheets/1/1/1").body == pdf("1/1")
      expect publish(ann, robe).status() == 204
    }

    expect ann.get(robe).json_at("pieces") == `[{"name":"sleeve","sizes":["S","M"]}]`
    expect to_print(ann, robe, "sleeve:M") == "1/1/2 1/2/1"
    expect ann.get("{robe}/sheets/1/1/2").body == pdf("corrected")
    expect ann.get("{robe}/sheets/1/2/1").body == pdf("new")
  })
}
