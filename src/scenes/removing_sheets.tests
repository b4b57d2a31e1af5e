// Removing a sheet, and putting another in its place.
import tasks
import server/scenarios { TestClient, wait }
import ./samples {
  add_pattern, costume_with_needed_sheets, empty_draft, robe_with_needed_sheets, unpublished_cape,
}
import ./steps {
  error_of, expect_refusal, listed_sheets, log_in, pdf, print_piece, publish, record_plan,
  record_sheets, remove_sheet, restart, sign_up, stage, to_print, upload, with_server,
}

with scenarios

// Returns the path of Ann's robe, of which Bo has printed just 1/1 and 2/3. It has a sheet at 1/3
// that no piece needs, whose second file is the very same as 1/1's.
fn add_robe_with_stray_sheet(ann: TestClient, bo: TestClient) -> Text {
  robe = add_pattern(ann, robe_with_needed_sheets)
  print_piece(bo, robe, "sleeve:S")
  for text in ["1/3", "1/1"] { expect upload(ann, robe, "1/3", text).status() == 200 }
  expect bo.delete("{robe}/printed/2/1").status() == 204
  print_piece(bo, robe, "cuff:M")
  robe
}

test "a designer removes a sheet that nothing needs, and all else stays" {
  with_server(() => {
    (ann, bo) = (sign_up("ann"), sign_up("bo"))
    robe = add_robe_with_stray_sheet(ann, bo)
    plan = bo.get("{robe}/plan?piece=sleeve:S&piece=cuff:M").body
    for cell in ["1/3", "1/2"] {
      expect error_of(bo.delete("{robe}/sheets/{cell}")) == "403 not_designer"
    }

    for cell in ["1/2", "3/1", "1/4", "0/1", "1/101"] {
      expect ann.delete("{robe}/sheets/{cell}").status() == 404
    }

    expect listed_sheets(bo, robe) == "1/1/1 1/3/2 2/1/1 2/3/1"

    remove_sheet(ann, robe, "1/3")
    expect listed_sheets(bo, robe) == "1/1/1 2/1/1 2/3/1"
    for revision in 1..=3 {
      expect bo.get("{robe}/sheets/1/3/{revision}").status() == 404
    }

    expect ann.delete("{robe}/sheets/1/3").status() == 404
    wait(10m)
    expect bo.get("{robe}/sheets/1/1/1").body == pdf("1/1")
    expect bo.get("{robe}/plan?piece=sleeve:S&piece=cuff:M").body == plan
    expect to_print(bo, robe, "sleeve:S&piece=cuff:M") == "2/1/1"
  })
}

test "a removed sheet that a piece needs is missing, even for a sewer who printed it" {
  with_server(() => {
    (ann, bo) = (sign_up("ann"), sign_up("bo"))
    robe = add_robe_with_stray_sheet(ann, bo)
    for cell in ["1/3", "2/3"] { remove_sheet(ann, robe, cell) }
    kept = `{"row":1,"column":1,"revision":1,"replaced":false}`
    printed = "[{kept}," + `{"row":2,"column":3,"revision":1,"replaced":true}]`
    for _ in 0..2 {
      expect_refusal(
        bo.get("{robe}/plan?piece=cuff:M"),
        "409 missing_sheet",
        :ends_with("row 2, column 3"),
      )
      expect to_print(bo, robe, "sleeve:S") == "2/1/1"
      expect bo.get("{robe}/printed").json_at("sheets") == printed
      restart()
    }

    entries: List<Text> = [`{"row":2,"column":1,"revision":1}`, `{"row":2,"column":3,"revision":1}`]
    expect error_of(record_sheets(bo, robe, entries)) == "409 not_current"
    expect bo.get("{robe}/printed").json_at("sheets") == printed
    expect bo.delete("{robe}/printed/2/3").status() == 204
    expect bo.get("{robe}/printed").json_at("sheets") == "[{kept}]"

    expect ann.get("{robe}/draft").body == empty_draft.replace(
      `"missing":[]`,
      `"missing":[{"row":2,"column":3,"needed_by":"cuff:M"}]`,
    )
    expect_refusal(publish(ann, robe), "409 missing_sheet", :ends_with("row 2, column 3"))
    expect ann.delete("{robe}/draft/pieces/cuff").status() == 204
    expect publish(ann, robe).status() == 204
    expect bo.get(robe).json_at("pieces") == `[{"name":"sleeve","sizes":["S"]}]`
    expect listed_sheets(bo, robe) == "1/1/1 2/1/1"
  })
}

test "a plan doesn't say that a removed sheet was never uploaded" {
  with_server(() => {
    (ann, bo) = (sign_up("ann"), sign_up("bo"))
    robe = add_pattern(ann, robe_with_needed_sheets)
    print_piece(bo, robe, "sleeve:S")
    remove_sheet(ann, robe, "2/1")
    refusal = bo.get("{robe}/plan?piece=sleeve:S")
    expect error_of(refusal) == "409 missing_sheet"
    expect refusal.text_at("message") == "the pattern has no sheet at row 2, column 1"
  })
}

test "removing a sheet leaves the draft alone" {
  with_server(() => {
    (ann, bo) = (sign_up("ann"), sign_up("bo"))
    robe = add_robe_with_stray_sheet(ann, bo)
    for cell in ["1/2", "2/1"] { stage(ann, robe, cell, "new {cell}") }
    expect ann.delete("{robe}/sheets/1/2").status() == 404
    remove_sheet(ann, robe, "2/1")
    for cell in ["1/2", "2/1"] {
      expect ann.get("{robe}/draft/sheets/{cell}").body == pdf("new {cell}")
    }

    expect ann.get("{robe}/draft").json_at("missing") == "[]"
    expect_refusal(
      bo.get("{robe}/plan?piece=sleeve:S"),
      "409 missing_sheet",
      :ends_with("row 2, column 1"),
    )
    expect ann.delete("{robe}/draft").status() == 204
    expect ann.get("{robe}/draft").json_at("missing")
      == `[{"row":2,"column":1,"needed_by":"sleeve:S"}]`
  })
}

test "a sheet of an unpublished pattern is removed by its designer, and of a deleted one by nobody" {
  with_server(() => {
    (ann, bo) = (sign_up("ann"), sign_up("bo"))
    (robe, cape) = (add_robe_with_stray_sheet(ann, bo), add_pattern(ann, unpublished_cape))
    expect upload(ann, cape, "1/1", "cape").status() == 200
    expect bo.delete("{cape}/sheets/1/1").status() == 404
    remove_sheet(ann, cape, "1/1")
    expect listed_sheets(ann, cape) == ""

    remove_sheet(ann, robe, "1/3")
    expect ann.delete(robe).status() == 204
    expect ann.delete("{robe}/sheets/1/1").status() == 404
  })
}

test "a file that takes a removed sheet's place has a new revision, and has to be printed" {
  with_server(() => {
    (ann, bo) = (sign_up("ann"), sign_up("bo"))
    robe = add_pattern(ann, robe_with_needed_sheets)
    print_piece(bo, robe, "sleeve:S")
    old_name = bo.get("{robe}/sheets/2/1/1").header("content-disposition")
    remove_sheet(ann, robe, "2/1")
    restart()

    text = each("another", "2/1")
    if each(false, true) {
      stage(ann, robe, "2/1", text)
      expect ann.get("{robe}/draft").json_at("sheets") == `[{"row":2,"column":1,"revision":2}]`
      expect publish(ann, robe).status() == 204
    } else {
      expect upload(ann, robe, "2/1", text).int_at("revision") == 2
    }

    expect to_print(bo, robe, "sleeve:S") == "2/1/2"
    expect bo.get("{robe}/printed").json_at("sheets.1.replaced") == "true"
    expect bo.get("{robe}/sheets/2/1/1").status() == 410
    download = bo.get("{robe}/sheets/2/1/2")
    expect download.body == pdf(text) and download.header("content-disposition") != old_name
  })
}

test "a removed sheet's file is deleted, and its revision goes with its pattern or its designer" {
  with_server(() => {
    ann = sign_up("ann")
    cape = add_pattern(ann)
    expect upload(ann, cape, "1/1", "a stray sheet").status() == 200
    expect scenarios.count_files_containing("a stray sheet") == 1
    remove_sheet(ann, cape, "1/1")
    wait(10m)
    expect scenarios.count_files_containing("a stray sheet") == 0
    expect scenarios.stored_rows("removed_sheets").size == 1

    expect log_in("ann").delete(each(cape, "/me")).status() == 204
    wait(10m)
    expect scenarios.stored_rows("removed_sheets").is_empty()
  })
}

test "an upload and a printout that race a removal come before it or after it" {
  with_server(() => {
    (ann, bo) = (sign_up("ann"), sign_up("bo"))
    pattern = add_pattern(ann, costume_with_needed_sheets)
    plan = bo.get("{pattern}/plan?piece=cuff:1:6")
    replies = simulate(only: [], () => tasks.map_index(3, i => match i {
      0 => ann.delete("{pattern}/sheets/2/2")
      1 => upload(ann, pattern, "2/2", "new")
      else => record_plan(bo, pattern, plan)
    }))

    expect replies[0].status() == 204 and replies[1].int_at("revision") == 2
    expect replies[2].status() == 204 or error_of(replies[2]) == "409 not_current"
    expect bo.get("{pattern}/printed").json_at("sheets") == match replies[2].status() {
      204 => `[{"row":2,"column":2,"revision":1,"replaced":true}]`
      else => "[]"
    }

    // This is a new file only if the removal came last.
    is_empty = listed_sheets(bo, pattern) == "1/1/1 1/2/1 2/1/1"
    expect upload(ann, pattern, "2/2", "new").status() == 200
    expect to_print(bo, pattern, "cuff:1:6") == if is_empty { "2/2/3" } else { "2/2/2" }
  })
}

test "a download that races a removal gets the file, or 404" {
  with_server(() => {
    (ann, bo) = (sign_up("ann"), sign_up("bo"))
    pattern = add_pattern(ann, costume_with_needed_sheets)
    _ = simulate(only: [], () => tasks.map_index(9, i => {
      if i == 0 { return remove_sheet(ann, pattern, "1/1") }

      for _ in 0..50 {
        reply = bo.get("{pattern}/sheets/1/1/1")
        if reply.status() == 404 { return }
        expect reply.body == pdf("1/1")
      }
    }))
  })
}

test "whatever fails during a removal, the sheet is kept or gone, and its revision isn't reused" {
  with_server(() => {
    ann = sign_up("ann")
    pattern = add_pattern(ann, costume_with_needed_sheets)
    print_piece(ann, pattern, "cuff:1:6")
    reply = simulate(() => ann.delete("{pattern}/sheets/2/2"))

    if listed_sheets(ann, pattern) != "1/1/1 1/2/1 2/1/1" {
      expect reply.end is not :status(204)
      expect ann.get("{pattern}/sheets/2/2/1").body == pdf("2/2")
      remove_sheet(ann, pattern, "2/2")
    }

    expect upload(ann, pattern, "2/2", "new").status() == 200
    expect to_print(ann, pattern, "cuff:1:6") == "2/2/2"
  })
}
