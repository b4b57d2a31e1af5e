// Drawing, naming and deleting a pattern's pieces.
import server/scenarios { TestClient }
import ./samples {
  add_pattern, costume_with_needed_sheets, cuff, empty_robe, robe_with_needed_sheets, sleeve,
  small_sleeve,
}
import ./steps { expect_refusal, sign_up, to_print, with_server }

with scenarios

// These are the only names that NOTES.md rules out, apart from long ones.
fn is_piece_name(name: Str) -> Bool {
  not name.bytes.any(byte => byte is ':' | 0..=31 | 127)
    and not name.split_in(ascii_set(`/\;`)).any(part => part == "." or part == "..")
}

fn try_name(designer: TestClient, pattern: Str, name: Str) {
  piece = "{pattern}/pieces/{name.percent_encode()}"
  status = designer.put(piece, cuff).status()
  expect (name, status) == (name, if is_piece_name(name) { 204 } else { 400 })
  if status == 400 { return }

  expect designer.get(piece).int_at("outlines.1:6.size") == 4
  plan = designer.get("{pattern}/plan?piece={name.percent_encode()}:1:6")
  expect plan.text_at("maps.0.pieces.0") == "{name}:1:6"
  expect designer.delete(piece).status() == 204
}

test "a designer adds, redraws and deletes a piece" {
  with_server(() => {
    (ann, bo) = (sign_up("ann"), sign_up("bo"))
    pattern = add_pattern(ann)
    piece = "{pattern}/pieces/left%20sleeve"
    expect ann.put(piece, sleeve).status() == 204
    expect bo.get(pattern).json_at("pieces") == `[{"name":"left sleeve","sizes":["S","M"]}]`
    expect bo.get(piece).json_at("outlines.M.1") == "[300.25,20.00]"
    expect bo.put(piece, sleeve).status() == 403 and bo.delete(piece).status() == 403

    expect ann.put(piece, sleeve.replace("M", "L")).status() == 204
    expect bo.get(pattern).json_at("pieces.0.sizes") == `["S","L"]`
    expect ann.delete(piece).status() == 204
    expect ann.delete(piece).status() == 404 and bo.get(piece).status() == 404
  })
}

test "a piece's name may have a slash" {
  with_server(() => {
    ann = sign_up("ann")
    pattern = add_pattern(ann, costume_with_needed_sheets)
    expect ann.put("{pattern}/pieces/3%2F4%20sleeve", sleeve).status() == 204
    expect to_print(ann, pattern, "3/4+sleeve:S") == "1/1/1 2/1/1"
  })
}

test "a backslash or a semicolon divides a piece's name into parts, as a slash does" {
  with_server(() => {
    ann = sign_up("ann")
    robe = add_pattern(ann, robe_with_needed_sheets)
    for (name, status) in [
      ("a;b", 204),
      (`a\b`, 204),
      ("a;..", 400),
      ("..;a", 400),
      (`a\..`, 400),
    ] {
      reply = ann.put("{robe}/pieces/{name.percent_encode()}", small_sleeve)
      expect (name, reply.status()) == (name, status)
    }

    expect ann.get(robe).int_at("pieces.size") == 4
  })
}

test "a piece with any allowed name can be saved, shown, chosen and deleted" {
  set_time_limit(5m)
  with_server(() => {
    ann = sign_up("ann")
    pattern = add_pattern(ann, costume_with_needed_sheets)
    for code in 0..256 {
      c = Char(u8(code))
      for name in ["{c}", "{c}{c}", "a{c}b"] { try_name(ann, pattern, name) }
    }

    for name in ["%2F", "袖", "a/./b", "../a", "a/.."] { try_name(ann, pattern, name) }
  })
}

test "a piece is refused whole if an outline is bad or leaves the grid" {
  with_server(() => {
    ann = sign_up("ann")
    pattern = add_pattern(ann)
    pieces = "{pattern}{each("", "/draft")}/pieces"
    for body in [
      sleeve.replace("300.25", "2010.01"),
      sleeve.replace("420", "2006.36"),
      sleeve.replace("420", "-1"),
      sleeve.replace(",[20,420]", ""),
      sleeve.replace("M", ""),
      sleeve.replace("M", "S"),
      `{"outlines":{}}`,
    ] {
      expect ann.put("{pieces}/sleeve", body).status() == 400
    }

    expect ann.put("{pieces}/a:b", sleeve).status() == 400
    expect ann.get("{pieces}/sleeve").status() == 404
    expect ann.get(pattern).int_at("pieces.size") == 0
  })
}

test "a piece that leaves the grid is refused with the size at fault" {
  with_server(() => {
    ann = sign_up("ann")
    hood = `{"outlines":{"S":[[1,1],[90,1],[1,90]],"XL":[[1,1],[551,1],[1,90]]}}`
    robe = add_pattern(ann, empty_robe)
    refusal = ann.put("{robe}{each("", "/draft")}/pieces/hood", hood)
    expect_refusal(refusal, "400 off_grid", :contains("XL"))
  })
}
