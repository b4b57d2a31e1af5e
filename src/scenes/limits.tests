// Requests at their limits, and just past them. The scripts in test/ try the largest sizes.
import server/scenarios
import ./samples {
  Design, add_pattern, costume_with_needed_sheets, cuff, medium_cuff, pattern_json, piece_json,
  robe_with_every_sheet, small_sleeve,
}
import ./steps { error_of, restart, sign_up, with_server, with_used_key }

with scenarios

test "a request at a limit is taken, and one just past it is refused" {
  with_server(() => {
    (ann, over) = (sign_up("ann"), each(0, 1))
    pattern = add_pattern(ann, costume_with_needed_sheets)
    (piece, taken) = ("{pattern}/pieces/hood", if over == 0 { 204 } else { 400 })
    expect ann.put(piece, piece_json(sizes: 40 + over, corners: 3)).status() == taken
    expect ann.put(piece, piece_json(sizes: 1, corners: 2_000 + over)).status() == taken
    expect ann.put(piece, cuff.replace("1:6", "é".repeat(20 + over))).status() == taken
    expect ann.put("{pattern}/pieces/{"x".repeat(60 + over)}", cuff).status() == taken
    expect ann.put(piece, cuff.replace("380,300", "2010.0{over},2006.35")).status() == taken
    expect ann.post("/patterns", pattern_json(Design { title: "é".repeat(200 + over) })).status()
      == if over == 0 { 201 } else { 400 }

    for name in 0..6 {
      _ = ann.put("{pattern}/pieces/{name}", piece_json(sizes: 40, corners: 3))
    }

    choices = List.filled_by(200 + over, i => "piece={i / 40}:{i % 40}").join("&")
    expect ann.get("{pattern}/plan?{choices}").status() == if over == 0 { 200 } else { 400 }
  })
}

test "a pattern has at most 1,000 pieces, and is deleted whole or not at all" {
  set_time_limit(5m)
  with_server(() => {
    ann = sign_up("ann")
    robe = add_pattern(ann, robe_with_every_sheet)
    cape = add_pattern(ann, Design { ..robe_with_every_sheet, title: "Cape" })
    for name in 0..998 {
      expect ann.put("{robe}/pieces/{name}", medium_cuff).status() == 204
    }

    one_more = ann.put("{robe}/pieces/hood", medium_cuff)

    before = ann.get(robe)
    expect error_of(with_used_key(ann, cape).delete(robe)) == "409 key_reused"
    expect ann.get(robe).int_at("pieces.size") == before.int_at("pieces.size")
    expect ann.get(robe).body == before.body

    expect one_more.status() == 409
    expect before.int_at("pieces.size") == 1_000 and before.int_at("sheets.size") == 6
    expect ann.put("{robe}/pieces/cuff", small_sleeve).status() == 204
    expect ann.put("{cape}/pieces/hood", medium_cuff).status() == 204
    expect ann.delete("{robe}/pieces/0").status() == 204
    expect ann.put("{robe}/pieces/hood", medium_cuff).status() == 204

    expect ann.delete(robe).status() == 204 and ann.get(robe).status() == 404
    restart()
    expect ann.get(robe).status() == 404 and ann.get(cape).int_at("pieces.size") == 3
  })
}
