// Staging sheets and pieces in a draft, and asking what it would do.
import tasks
import server/scenarios { wait }
import ./samples {
  add_pattern, correction, medium_cuff, robe_with_every_sheet, robe_with_needed_sheets,
  small_sleeve, stage_correction,
}
import ./steps {
  error_of, pdf, print_piece, record_sheets, restart, sign_up, stage, to_print, upload, with_server,
}

with scenarios

test "a staged file is checked as any other, and kept until the draft is emptied" {
  with_server(() => {
    ann = sign_up("ann")
    pattern = add_pattern(ann)
    draft = "{pattern}/draft"
    for cell in ["9/1", "1/11", "0/1"] { expect upload(ann, draft, cell, "x").status() == 404 }
    expect ann.call_with_bytes("PUT", "{draft}/sheets/1/1", "<html>").status() == 415
    expect ann.get("{draft}/sheets/1/1").status() == 404

    stage(ann, pattern, "1/1", "staged")
    expect upload(ann, pattern, "1/1", "current").int_at("revision") == 1
    restart()
    wait(10m)
    expect ann.get("{draft}/sheets/1/1").body == pdf("staged")
    expect ann.get("{draft}/sheets/1/1").header("content-type") == "application/pdf"

    expect ann.delete(draft).status() == 204 and ann.delete(draft).status() == 204
    expect ann.get("{draft}/sheets/1/1").status() == 404
    expect ann.get("{pattern}/sheets/1/1/1").body == pdf("current")
  })
}

test "a draft shows each piece as drafted, and leaves the real one alone" {
  with_server(() => {
    ann = sign_up("ann")
    robe = add_pattern(ann, robe_with_every_sheet)
    (real, drafted) = ("{robe}/pieces/cuff", "{robe}/draft/pieces/cuff")
    before = ann.get(real).body
    expect ann.get(drafted).body == before
    expect ann.delete(drafted).status() == 204
    expect ann.get(drafted).status() == 404 and ann.delete(drafted).status() == 204
    expect ann.put(drafted, small_sleeve).status() == 204
    expect ann.get(drafted).body == ann.get("{robe}/pieces/sleeve").body
    expect ann.get(real).body == before

    // A piece that's only in the draft is just dropped, so it doesn't hide one that's added later.
    hood = "3%2F4%20hood"
    expect ann.put("{robe}/draft/pieces/{hood}", medium_cuff).status() == 204
    expect ann.get("{robe}/pieces/{hood}").status() == 404
    expect ann.delete("{robe}/draft/pieces/{hood}").status() == 204
    expect ann.put("{robe}/pieces/{hood}", medium_cuff).status() == 204
    expect ann.get("{robe}/draft/pieces/{hood}").body == before

    expect ann.delete("{robe}/draft").status() == 204 and ann.get(drafted).body == before
  })
}

test "a draft says what publishing would do, and changes nothing for a sewer" {
  with_server(() => {
    (ann, bo) = (sign_up("ann"), sign_up("bo"))
    robe = add_pattern(ann, robe_with_needed_sheets)
    print_piece(bo, robe, "sleeve:S")
    pages: List<Text> = [robe, "{robe}/printed"]
    before = pages.map(page => bo.get(page).body)

    names = ["first try", "corrected"].map(text => {
      stage(ann, robe, "1/1", text)
      download = ann.get("{robe}/draft/sheets/1/1")
      expect download.body == pdf(text)
      download.header("content-disposition")
    })

    expect names[0] != names[1]
    stage_correction(ann, robe)
    expect ann.get("{robe}/draft").body == correction
    expect ann.get("{robe}/draft/pieces/cuff").status() == 404
    expect ann.get("{robe}/draft/sheets/2/3").status() == 404

    expect pages.map(page => bo.get(page).body) == before
    expect to_print(bo, robe, "sleeve:S") == "" and to_print(bo, robe, "cuff:M") == "2/3/1"
    expect error_of(bo.get("{robe}/plan?piece=sleeve:M")) == "404 unknown_size"
    expect bo.get("{robe}/sheets/1/1/2").status() == 404
    expect error_of(record_sheets(bo, robe, [`{"row":1,"column":1,"revision":2}`]))
      == "409 not_current"

    // What's staged, and what isn't, get the same refusal.
    for (method, route, body) in [
      ("PUT", "/sheets/1/1", "%PDF-1.7"),
      ("GET", "/sheets/1/1", ""),
      ("GET", "/sheets/2/3", ""),
      ("PUT", "/pieces/sleeve", small_sleeve),
      ("GET", "/pieces/sleeve", ""),
      ("GET", "/pieces/cuff", ""),
      ("DELETE", "/pieces/sleeve", ""),
      ("DELETE", "/pieces/cuff", ""),
      ("GET", "", ""),
      ("POST", "/publish", ""),
      ("DELETE", "", ""),
    ] {
      expect (method, route, error_of(bo.call(method, "{robe}/draft{route}", body)))
        == (method, route, "403 not_designer")
    }

    expect ann.get("{robe}/draft").body == correction
  })
}

test "a download that races staging gets one of the files, under that file's name" {
  with_server(() => {
    ann = sign_up("ann")
    pattern = add_pattern(ann)
    stage(ann, pattern, "1/1", "old")
    old_name = ann.get("{pattern}/draft/sheets/1/1").header("content-disposition")
    _ = simulate(only: [], () => tasks.map_index(9, i => {
      if i == 0 { return stage(ann, pattern, "1/1", "new") }

      for _ in 0..50 {
        reply = ann.get("{pattern}/draft/sheets/1/1")
        is_old = reply.header("content-disposition") == old_name
        expect reply.body == pdf(if is_old { "old" } else { "new" })
        if not is_old { return }
      }
    }))
  })
}
