// Making a plan, and refusing one. src/history.tests compares whole plans with a model.
import server/scenarios
import ./samples { add_pattern, costume_with_needed_sheets, robe_with_every_sheet }
import ./steps {
  expect_refusal, pdf, print_piece, sign_up, to_print, upload, urls_to_print, with_server,
}

with scenarios

test "a plan serves each needed sheet once, map by map" {
  with_server(() => {
    (pattern, bo) = (add_pattern(sign_up("ann"), costume_with_needed_sheets), sign_up("bo"))
    expect to_print(bo, pattern, "sleeve:S") == "1/1/1 2/1/1"

    plan = bo.get("{pattern}/plan?piece=cuff:1:6&piece=sleeve:S&piece=sleeve:M&piece=sleeve:S")
    files = urls_to_print(plan).map(url => bo.get(url).body)
    expect files == ["1/1", "1/2", "2/1", "2/2"].map(cell => pdf(cell))
    expect plan.int_at("maps.size") == 2
    expect plan.json_at("maps.0.pieces") == `["sleeve:S","sleeve:M"]`
    expect plan.json_at("maps.1.pieces") == `["cuff:1:6"]`
    expect plan.json_at("maps.0.diagram") == `["r1c1 r1c2","r2c1 ."]`
    expect plan.json_at("maps.0.sheets.2.tape")
      == `[{"edge":"top","over_row":1,"over_column":1,"overlap":6.35}]`
    expect plan.json_at("maps.1.sheets.0.tape") == "[]"
  })
}

test "a plan is refused if any choice is unknown" {
  with_server(() => {
    ann = sign_up("ann")
    plan = "{add_pattern(ann, costume_with_needed_sheets)}/plan"
    expect ann.get(plan).status() == 400 and ann.get("{plan}?piece=sleeve").status() == 400
    expect ann.get("{plan}?piece=sleeve:S&piece=hood:S").text_at("error") == "unknown_piece"
    for size in ["XL", "s", "", "x".repeat(99)] {
      expect ann.get("{plan}?piece=sleeve:{size}").text_at("error") == "unknown_size"
    }

    expect ann.get("{plan}?piece={"x".repeat(9_000)}:S").status() == 404
    expect ann.get("/patterns/nothing/plan?piece=sleeve:S").status() == 404
  })
}

test "a plan's refusal gives the first choice that's unknown" {
  with_server(() => {
    ann = sign_up("ann")
    plan = "{add_pattern(ann, robe_with_every_sheet)}/plan?piece=sleeve:S"
    longest = "{"袖".repeat(60)}:{"大".repeat(20)}"
    for (rest, code, choice) in [
      ("cuf:M&piece=cuff:XL", "unknown_piece", "cuf:M"),
      ("cuff:XL", "unknown_size", "cuff:XL"),
      ("cuff:XL&piece=cuf:M", "unknown_size", "cuff:XL"),
      (longest.percent_encode(), "unknown_piece", longest),
    ] {
      reply = ann.get("{plan}&piece={rest}")
      expect_refusal(reply, "404 {code}", :contains(choice))
    }
  })
}

test "a plan is refused if its query has any name but piece" {
  with_server(() => {
    (ann, bo) = (sign_up("ann"), sign_up("bo"))
    robe = add_pattern(ann, robe_with_every_sheet)
    print_piece(bo, robe, "sleeve:S")
    _ = upload(ann, robe, "1/1", "corrected")
    for (query, name) in [
      ("piece=sleeve:S&peice=cuff:M", "peice"),
      ("piece=sleeve:S&cuff:M", "cuff:M"),
      ("peice=cuff:M", "peice"),
      ("piece=%ff&peice=cuff:M", "peice"),
    ] {
      expect_refusal(bo.get("{robe}/plan?{query}"), "400 bad_request", :contains(name))
    }

    expect bo.get("{robe}/plan?piece=sleeve:S&piece=cuff:M&").int_at("maps.size") == 2
    expect to_print(bo, robe, "sleeve:S&piece=cuff:M&") == "1/1/2 2/3/1"
  })
}

test "there's no plan while a sheet inside a piece is missing" {
  with_server(() => {
    ann = sign_up("ann")
    pattern = add_pattern(ann, costume_with_needed_sheets)
    _ = ann.put("{pattern}/pieces/cape", `{"outlines":{"M":[[9,9],[790,9],[790,740],[9,740]]}}`)
    for cell in ["1/3", "1/4", "2/4", "3/1", "3/2", "3/3", "3/4"] {
      _ = upload(ann, pattern, cell, cell)
    }

    refusal = ann.get("{pattern}/plan?piece=cape:M")
    expect refusal.status() == 409 and refusal.contains("row 2, column 3")
    _ = upload(ann, pattern, "2/3", "blank")
    expect ann.get("{pattern}/plan?piece=cape:M").int_at("to_print.size") == 12
  })
}
