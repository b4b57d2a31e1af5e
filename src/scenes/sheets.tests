// Uploading, replacing and downloading sheets.
import tasks
import server/scenarios { Reply }
import ./samples { add_pattern, costume_with_needed_sheets, robe_with_needed_sheets }
import ./steps {
  error_of, listed_sheets, pdf, print_piece, publish, sign_up, to_print, upload, with_server,
}

with scenarios

fn expect_download(reply: Reply, file: [u8], media_type: Str, name: Str) {
  expect reply.bytes() == file and reply.header("content-type") == media_type
  expect reply.header("content-disposition").contains("filename=\"{name}\"")
}

test "a sheet is served until another file replaces it" {
  with_server(() => {
    (ann, bo) = (sign_up("ann"), sign_up("bo"))
    pattern = add_pattern(ann)
    first = upload(ann, pattern, "8/10", "first").text_at("url")
    expect upload(ann, pattern, "8/10", "first").text_at("url") == first
    expect bo.get(first).body == pdf("first")
    expect bo.get(first).header("content-type") == "application/pdf"

    second = upload(ann, pattern, "8/10", "second").text_at("url")
    expect bo.get(first).status() == 410 and bo.get(second).body == pdf("second")
    expect bo.get("{pattern}/sheets/8/10/3").status() == 404
    expect upload(ann, pattern, "8/10", "first").int_at("revision") == 3

    third = bo.get(pattern).text_at("sheets.0.url")
    expect bo.get(third).body == pdf("first")
    expect ann.delete(pattern).status() == 204
    expect bo.get(third).status() == 404
  })
}

test "a corrected sheet isn't saved under the name of the one that it replaces" {
  with_server(() => {
    ann = sign_up("ann")
    pattern = add_pattern(ann)
    names = ["first", "corrected"].map(text => {
      ann.get(upload(ann, pattern, "1/1", text).text_at("url")).header("content-disposition")
    })

    expect names[0] != names[1]
  })
}

test "a sheet has to be the designer's, on the grid and printable" {
  with_server(() => {
    (ann, bo) = (sign_up("ann"), sign_up("bo"))
    pattern = add_pattern(ann)
    expect upload(bo, pattern, "1/1", "x").status() == 403
    for cell in ["9/1", "1/11", "0/1"] { expect upload(ann, pattern, cell, "x").status() == 404 }
    for body in ["", "<html>"] {
      expect ann.call_with_bytes("PUT", "{pattern}/sheets/1/1", body).status() == 415
    }

    expect ann.get(pattern).int_at("sheets.size") == 0
  })
}

test "a sheet's type and name come from its file, whatever its upload says" {
  with_server(() => {
    (ann, bo) = (sign_up("ann"), sign_up("bo"))
    robe = add_pattern(ann, robe_with_needed_sheets)
    name = "{robe.trim_prefix("/patterns/")}-row-001-column-002"
    png: List<u8> = [0x89, 'P', 'N', 'G', '\r', '\n', 0x1a, '\n', 0, 0, 0, 13, 'I', 'H', 'D', 'R']
    jpeg: List<u8> = [0xff, 0xd8, 0xff, 0xe0, 0, 16, 'J', 'F', 'I', 'F', 0]
    mislabeler = ann.with_header("content-type", "application/pdf")

    expect mislabeler.call_with_bytes("PUT", "{robe}/sheets/1/2", png).status() == 200
    expect_download(bo.get("{robe}/sheets/1/2/1"), png, "image/png", "{name}-revision-1.png")

    expect ann.call_with_bytes("PUT", "{robe}/draft/sheets/1/2", jpeg).status() == 204
    expect publish(ann, robe).status() == 204
    expect_download(bo.get("{robe}/sheets/1/2/2"), jpeg, "image/jpeg", "{name}-revision-2.jpeg")

    expect error_of(ann.call_with_bytes("PUT", "{robe}/sheets/1/3", "GIF89a")) == "415 bad_type"
  })
}

test "an upload that repeats its idempotency key gets the first reply, and stores nothing" {
  with_server(() => {
    ann = sign_up("ann")
    robe = add_pattern(ann, robe_with_needed_sheets)
    with_key = ann.with_header("Idempotency-Key", "k")
    expect upload(with_key, robe, "1/3", "first").int_at("revision") == 1
    expect upload(ann, robe, "1/3", "second").int_at("revision") == 2

    repeat = upload(with_key, robe, "1/3", "first")
    expect repeat.status() == 200 and repeat.int_at("revision") == 1
    expect listed_sheets(ann, robe) == "1/1/1 1/3/2 2/1/1 2/3/1"
    expect ann.get("{robe}/sheets/1/3/2").body == pdf("second")
  })
}

test "two uploads of one sheet at once get a revision each" {
  with_server(() => {
    ann = sign_up("ann")
    pattern = add_pattern(ann)
    revisions = simulate(only: [], () => tasks.map_index(2, i => {
      upload(ann, pattern, "1/1", "{i}").int_at("revision")
    }))

    expect revisions.sorted() == [1, 2]
    expect ann.get("{pattern}/sheets/1/1/2").body == pdf(if revisions[0] == 2 { "0" } else { "1" })
  })
}

// It takes many tries for one to find the old row and then miss the old file.
test "a download that races a replacement gets the old file, or 410" {
  with_server(() => {
    (ann, bo) = (sign_up("ann"), sign_up("bo"))
    pattern = add_pattern(ann, costume_with_needed_sheets)
    _ = simulate(only: [], () => tasks.map_index(9, i => {
      if i == 0 {
        expect upload(ann, pattern, "1/1", "new").int_at("revision") == 2
        return
      }

      for _ in 0..50 {
        reply = bo.get("{pattern}/sheets/1/1/1")
        if reply.status() == 410 { return }
        expect reply.body == pdf("1/1")
      }
    }))
  })
}

test "whatever fails during a replacement, a sheet counts as printed only if its file is the old one" {
  with_server(() => {
    ann = sign_up("ann")
    pattern = add_pattern(ann, costume_with_needed_sheets)
    print_piece(ann, pattern, "cuff:1:6")
    reply = simulate(() => upload(ann, pattern, "2/2", "new"))

    if to_print(ann, pattern, "cuff:1:6") == "" {
      expect reply.end is not :status(200)
      expect ann.get("{pattern}/sheets/2/2/1").body == pdf("2/2")
    } else {
      expect ann.get("{pattern}/sheets/2/2/2").body == pdf("new")
    }

    // A designer who got no reply tries again, and that doesn't replace the sheet twice.
    expect upload(ann, pattern, "2/2", "new").status() == 200
    expect to_print(ann, pattern, "cuff:1:6") == "2/2/2"
  })
}
