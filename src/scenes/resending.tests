// Sending a sheet's very same file again, which keeps its revision and mends a damaged copy.
import tasks
import server/scenarios
import ./samples { add_pattern, robe_with_needed_sheets }
import ./steps { pdf, print_piece, publish, restart, sign_up, stage, to_print, upload, with_server }

with scenarios

type Damage = cut_short | altered | lost

// Spoils every stored copy of a file. The store lists each by its name, a dot and more.
fn damage(text: Str, how: Damage) {
  for row in scenarios.stored_rows("kit_files") {
    path = "data/blobs/{row.key.cut('.').0}"
    var bytes = scenarios.read_file_bytes(path) else continue
    if not bytes.starts_with(pdf(text)) { continue }
    match how {
      :cut_short => scenarios.write_file(path, bytes[..5])
      :altered => scenarios.write_file(path, bytes.replace("%PDF", "%pdf"))
      :lost => scenarios.remove_file(path)
    }
  }
}

type SheetStep = upload | stage | publish | spoil(Damage) | restart

test "sending a damaged sheet's file again mends it, and nobody reprints it" {
  with_server(() => {
    (ann, bo) = (sign_up("ann"), sign_up("bo"))
    robe = add_pattern(ann, robe_with_needed_sheets)
    print_piece(bo, robe, "sleeve:S")
    link = upload(ann, robe, "1/1", "good").text_at("url")
    print_piece(bo, robe, "sleeve:S")
    _ = upload(ann, robe, "2/1", "corrected")

    damage("good", :cut_short)
    expect bo.get(link).status() == 503
    expect upload(ann, robe, "1/1", "good").text_at("url") == link
    for _ in 0..2 {
      expect bo.get(link).body == pdf("good")
      restart()
    }

    damage("good", :lost)
    expect bo.get(link).status() == 503
    stage(ann, robe, "1/1", "good")
    expect publish(ann, robe).status() == 204 and bo.get(link).body == pdf("good")
    expect to_print(bo, robe, "sleeve:S") == "2/1/2"
  })
}

test "a sheet is served if a good copy has been uploaded or published, and is stored once" (
  steps: [SheetStep; 12],
) {
  set_time_limit(5m)
  with_server(() => {
    ann = sign_up("ann")
    pattern = add_pattern(ann)
    link = upload(ann, pattern, "1/1", "good").text_at("url")
    var is_served = true, is_staged = false, staged_is_good = false
    for step in steps {
      match step {
        :upload => {
          expect upload(ann, pattern, "1/1", "good").text_at("url") == link
          is_served = true
        }
        :stage => {
          stage(ann, pattern, "1/1", "good")
          is_staged = true
          staged_is_good = true
        }
        :publish => {
          expect publish(ann, pattern).status() == 204
          is_served = is_served or (is_staged and staged_is_good)
          is_staged = false
        }
        :spoil(how) => {
          damage("good", how)
          is_served = false
          staged_is_good = false
        }
        :restart => restart()
      }

      reply = ann.get(link)
      expect if is_served { reply.body == pdf("good") } else { reply.status() == 503 }
      expect scenarios.stored_rows("kit_files").size == if is_staged { 2 } else { 1 }
    }
  })
}

test "publishing an older, damaged copy of a sheet's file doesn't undo its mending" {
  with_server(() => {
    ann = sign_up("ann")
    pattern = add_pattern(ann)
    expect upload(ann, pattern, "1/1", each("good", "older")).status() == 200
    stage(ann, pattern, "1/1", "good")
    damage("good", each(Damage.all))
    link = upload(ann, pattern, "1/1", "good").text_at("url")
    expect publish(ann, pattern).status() == 204 and ann.get(link).body == pdf("good")
  })
}

test "a download can be resumed, until the same file is sent again and has a new ETag" {
  with_server(() => {
    (ann, bo) = (sign_up("ann"), sign_up("bo"))
    robe = add_pattern(ann, robe_with_needed_sheets)
    link = "{robe}/sheets/1/1/1"
    tag = bo.get(link).header("etag")
    resumer = bo.with_header("If-Range", tag).with_header("Range", "bytes=5-")
    rest = resumer.get(link)
    expect rest.status() == 206 and rest.body == pdf("1/1")[5..]

    expect upload(ann, robe, "1/1", "1/1").int_at("revision") == 1
    whole = resumer.get(link)
    expect whole.status() == 200 and whole.body == pdf("1/1")
    expect bo.with_header("If-Match", tag).get(link).status() == 412
  })
}

test "a download that races the same file being sent again gets that file" {
  with_server(() => {
    ann = sign_up("ann")
    pattern = add_pattern(ann)
    link = upload(ann, pattern, "1/1", "good").text_at("url")
    is_staged = each(false, true)
    if is_staged { stage(ann, pattern, "1/1", "good") }
    _ = simulate(only: [], () => tasks.map_index(9, i => {
      if i > 0 {
        for _ in 0..10 { expect ann.get(link).body == pdf("good") }
      } else if is_staged {
        expect publish(ann, pattern).status() == 204
      } else {
        for _ in 0..3 {
          expect upload(ann, pattern, "1/1", "good").text_at("url") == link
        }
      }
    }))
  })
}

test "whatever fails while a sheet's file is sent again, it's still served" {
  with_server(() => {
    ann = sign_up("ann")
    pattern = add_pattern(ann)
    link = upload(ann, pattern, "1/1", "good").text_at("url")
    _ = simulate(() => upload(ann, pattern, "1/1", "good"))
    expect ann.get(link).body == pdf("good")
  })
}
