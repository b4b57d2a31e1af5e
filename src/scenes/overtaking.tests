// Staged changes that a later correction has overtaken.
import tasks
import server/scenarios { TestClient }
import ./samples { add_pattern, empty_robe, large_cuff, medium_cuff, robe_with_needed_sheets }
import ./steps {
  error_of, expect_refusal, pdf, print_piece, publish, remove_sheet, restart, sign_up, stage,
  to_print, upload, with_server,
}

with scenarios

fn overtaken(designer: TestClient, pattern: Str) -> Text {
  designer.get("{pattern}/draft").json_at("overtaken")
}

const nothing_overtaken = `{"sheets":[],"pieces":[]}`

test "publishing doesn't undo a file that was uploaded after the staged one" {
  with_server(() => {
    (ann, bo) = (sign_up("ann"), sign_up("bo"))
    robe = add_pattern(ann, robe_with_needed_sheets)
    print_piece(bo, robe, "sleeve:S")
    stage(ann, robe, "1/1", "staged")
    expect upload(ann, robe, "1/1", "fix").int_at("revision") == 2
    for _ in 0..2 {
      expect_refusal(publish(ann, robe), "409 overtaken", :contains("row 1, column 1"))
      expect ann.get("{robe}/draft").json_at("sheets") == `[{"row":1,"column":1,"revision":3}]`
      expect overtaken(ann, robe) == `{"sheets":[{"row":1,"column":1}],"pieces":[]}`
      restart()
    }

    expect bo.get("{robe}/sheets/1/1/2").body == pdf("fix")
    expect ann.get("{robe}/draft/sheets/1/1").body == pdf("staged")

    stage(ann, robe, "1/1", "staged")
    expect overtaken(ann, robe) == nothing_overtaken and publish(ann, robe).status() == 204
    expect bo.get("{robe}/sheets/1/1/3").body == pdf("staged")
  })
}

test "publishing doesn't remove a piece that was added after its removal was staged" {
  with_server(() => {
    (ann, bo) = (sign_up("ann"), sign_up("bo"))
    robe = add_pattern(ann, robe_with_needed_sheets)
    print_piece(bo, robe, "sleeve:S")
    (real, drafted) = ("{robe}/pieces/cuff", "{robe}/draft/pieces/cuff")
    expect ann.delete(drafted).status() == 204 and ann.delete(real).status() == 204
    expect ann.delete(drafted).status() == 404
    expect ann.put(real, large_cuff).status() == 204
    expect_refusal(publish(ann, robe), "409 overtaken", :contains("cuff"))
    expect overtaken(ann, robe) == `{"sheets":[],"pieces":["cuff"]}`
    expect to_print(bo, robe, "cuff:L") == "2/3/1"

    expect ann.delete(drafted).status() == 204 and publish(ann, robe).status() == 204
    expect bo.get(robe).json_at("pieces") == `[{"name":"sleeve","sizes":["S"]}]`
  })
}

test "a staged file isn't overtaken by the old file, by its own, or by a removal" {
  with_server(() => {
    (ann, bo) = (sign_up("ann"), sign_up("bo"))
    robe = add_pattern(ann, robe_with_needed_sheets)
    print_piece(bo, robe, "sleeve:S")
    for cell in ["2/1", "1/2", "2/3"] { stage(ann, robe, cell, "new {cell}") }
    expect upload(ann, robe, "2/1", "2/1").int_at("revision") == 1
    expect upload(ann, robe, "1/2", "new 1/2").int_at("revision") == 1
    remove_sheet(ann, robe, "2/3")

    expect overtaken(ann, robe) == nothing_overtaken and publish(ann, robe).status() == 204
    for (cell, revision) in [("1/2", 1), ("2/1", 2), ("2/3", 2)] {
      expect bo.get("{robe}/sheets/{cell}/{revision}").body == pdf("new {cell}")
    }
  })
}

test "a refusal names the first overtaken sheet in reading order, and only then a piece" {
  with_server(() => {
    ann = sign_up("ann")
    robe = add_pattern(ann, robe_with_needed_sheets)
    for cell in ["2/3", "1/1"] { stage(ann, robe, cell, "staged {cell}") }
    expect ann.delete("{robe}/draft/pieces/cuff").status() == 204
    for cell in ["2/3", "1/1"] { expect upload(ann, robe, cell, "fix {cell}").status() == 200 }
    expect ann.put("{robe}/pieces/cuff", medium_cuff.replace("M", "L")).status() == 204

    expect_refusal(publish(ann, robe), "409 overtaken", :contains("row 1, column 1"))
    stage(ann, robe, "1/1", "staged 1/1")
    expect_refusal(publish(ann, robe), "409 overtaken", :contains("row 2, column 3"))
    stage(ann, robe, "2/3", "staged 2/3")
    expect_refusal(publish(ann, robe), "409 overtaken", :field("cuff"))
  })
}

test "a correction that races publishing is never lost" {
  with_server(() => {
    ann = sign_up("ann")
    robe = add_pattern(ann, empty_robe)
    expect ann.put("{robe}/pieces/cuff", medium_cuff).status() == 204
    expect ann.delete("{robe}/draft/pieces/cuff").status() == 204
    stage(ann, robe, "2/3", "staged")
    replies = simulate(only: [], () => tasks.map_index(3, i => match i {
      0 => publish(ann, robe)
      1 => upload(ann, robe, "2/3", "fix")
      else => ann.put("{robe}/pieces/cuff", large_cuff)
    }))

    expect replies[0].status() == 204 or error_of(replies[0]) == "409 overtaken"
    expect ann.get(replies[1].text_at("url")).body == pdf("fix")
    expect ann.get(robe).json_at("pieces") == `[{"name":"cuff","sizes":["L"]}]`
  })
}
