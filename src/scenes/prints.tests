// Recording and forgetting what a sewer has printed.
import tasks
import server/scenarios
import ./samples { Design, add_pattern, costume_with_needed_sheets, robe_with_every_sheet }
import ./steps {
  error_of, print_piece, record_plan, record_sheets, restart, sign_up, to_print, upload,
  urls_to_print, with_server,
}

with scenarios

test "changing size takes only the extra sheets" {
  with_server(() => {
    (ann, bo) = (sign_up("ann"), sign_up("bo"))
    pattern = add_pattern(ann, costume_with_needed_sheets)
    other = add_pattern(ann, costume_with_needed_sheets)
    print_piece(bo, pattern, "sleeve:S")
    restart()

    expect to_print(bo, pattern, "sleeve:M") == "1/2/1"
    plan = bo.get("{pattern}/plan?piece=sleeve:M")
    expect [0, 1, 2].map(i => plan.json_at("maps.0.sheets.{i}.printed"))
      == ["true", "false", "true"]
    print_piece(bo, pattern, "sleeve:M")
    expect to_print(bo, pattern, "sleeve:M") == ""

    // That counts for no other sewer, and no other pattern.
    expect to_print(ann, pattern, "sleeve:S") == "1/1/1 2/1/1"
    expect to_print(bo, other, "sleeve:S") == "1/1/1 2/1/1"
  })
}

test "a replaced sheet has to be printed again" {
  with_server(() => {
    (ann, bo) = (sign_up("ann"), sign_up("bo"))
    pattern = add_pattern(ann, costume_with_needed_sheets)
    print_piece(bo, pattern, "sleeve:S")
    _ = upload(ann, pattern, "1/1", "1/1")
    _ = upload(ann, pattern, "2/1", "corrected")

    expect to_print(bo, pattern, "sleeve:S") == "2/1/2"
    printed = bo.get("{pattern}/printed")
    expect [0, 1].map(i => printed.json_at("sheets.{i}.replaced")) == ["false", "true"]
    print_piece(bo, pattern, "sleeve:S")
    expect to_print(bo, pattern, "sleeve:S") == ""
  })
}

test "only a current revision can be recorded, and a download records nothing" {
  with_server(() => {
    (ann, bo) = (sign_up("ann"), sign_up("bo"))
    pattern = add_pattern(ann, costume_with_needed_sheets)
    plan = bo.get("{pattern}/plan?piece=sleeve:S")
    for url in urls_to_print(plan) { expect bo.get(url).status() == 200 }
    _ = upload(ann, pattern, "2/1", "corrected while Bo was printing")

    expect record_plan(bo, pattern, plan).status() == 409
    for sheet in [`{"row":2,"column":1,"revision":3}`, `{"row":5,"column":5,"revision":1}`] {
      expect bo.post("{pattern}/printed", `{"sheets":[` + sheet + "]}").status() == 409
    }

    expect to_print(bo, pattern, "sleeve:S") == "1/1/1 2/1/2"
  })
}

test "a sheet isn't recorded from an entry with another sheet's url" {
  with_server(() => {
    (ann, bo) = (sign_up("ann"), sign_up("bo"))
    robe = add_pattern(ann, robe_with_every_sheet)
    cape = add_pattern(ann, Design { ..robe_with_every_sheet, title: "Cape" })
    plan = bo.get("{robe}/plan?piece=sleeve:S")
    (first, second) = (plan.json_at("to_print.0"), plan.json_at("to_print.1"))
    expect to_print(bo, robe, "sleeve:S") == "1/1/1 2/1/1"

    expect error_of(record_plan(bo, cape, plan)) == "400 wrong_url"
    expect bo.get("{cape}/printed").json_at("sheets") == "[]"
    expect to_print(bo, cape, "sleeve:S") == "1/1/1 2/1/1"
    expect error_of(record_plan(bo, "/patterns/nothing", plan)) == "404 not_found"

    moved = second.replace(`"column":1`, `"column":2`)
    expect error_of(record_sheets(bo, robe, [first, moved])) == "400 wrong_url"
    expect bo.get("{robe}/printed").json_at("sheets") == "[]"
    expect record_sheets(bo, robe, [first, `{"row":2,"column":1,"revision":1}`]).status() == 204
    expect to_print(bo, robe, "sleeve:S") == ""

    sheet = `{"row":1,"column":1,"revision":1,"url":null}`
    expect record_sheets(bo, robe, [sheet]).status() == 204
    expect error_of(record_sheets(bo, robe, [sheet.replace("null", "1")])) == "400 bad_request"

    // A wrong url is reported even if a sheet ahead of it has been replaced.
    _ = upload(ann, robe, "1/1", "corrected")
    expect error_of(record_plan(bo, robe, plan)) == "409 not_current"
    expect error_of(record_sheets(bo, robe, [first, second.replace(robe, cape)])) == "400 wrong_url"
  })
}

test "a sewer can forget one sheet, or all" {
  with_server(() => {
    (pattern, bo) = (add_pattern(sign_up("ann"), costume_with_needed_sheets), sign_up("bo"))
    print_piece(bo, pattern, "sleeve:M")
    expect bo.delete("{pattern}/printed/1/2").status() == 204
    expect bo.delete("{pattern}/printed/1/2").status() == 404
    expect to_print(bo, pattern, "sleeve:M") == "1/2/1"
    expect bo.delete("{pattern}/printed").status() == 204
    expect to_print(bo, pattern, "sleeve:M") == "1/1/1 1/2/1 2/1/1"
  })
}

test "a sheet of a deleted pattern can't be forgotten" {
  with_server(() => {
    (ann, bo) = (sign_up("ann"), sign_up("bo"))
    robe = add_pattern(ann, robe_with_every_sheet)
    print_piece(bo, robe, "sleeve:S")
    expect ann.delete(robe).status() == 204
    expect bo.delete("{robe}/printed/2/1").status() == 404
  })
}

test "a sheet that's replaced just as it's recorded doesn't count as printed" {
  with_server(() => {
    (ann, bo) = (sign_up("ann"), sign_up("bo"))
    pattern = add_pattern(ann, costume_with_needed_sheets)
    plans = ["sleeve:S", "cuff:1:6"].map(choice => bo.get("{pattern}/plan?piece={choice}"))
    replies = simulate(only: [], () => tasks.map_index(3, i => {
      if i < 2 { record_plan(bo, pattern, plans[i]) } else { upload(ann, pattern, "2/1", "new") }
    }))

    expected = if replies[0].status() == 204 { "2/1/2" } else { "1/1/1 2/1/2" }
    expect to_print(bo, pattern, "sleeve:S&piece=cuff:1:6") == expected
  })
}
