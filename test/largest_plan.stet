// Makes the largest plan, for 200 outlines of 2,000 corners on a grid of 1,000 sheets. Then it
// replaces one sheet with a file of 20 MiB, and plans again after a crash.
import exec
import json { Json }
import web
import ./built {
  Cell, Sheet, add_pattern, largest_pdf, nth_cell, pdf, put, sign_up, start, stop, upload,
}

data Drawing is Json { outlines: Map<Text, List<(Int, Int)>> }
data Plan is Json { to_print: List<Sheet> }
data Printed is Json { sheets: List<Sheet> }

// Size 0 covers the whole grid. The others are the slowest kind, whose every edge spans the grid
// and misses most of its sheets.
fn largest_drawing() -> Text {
  var outlines = Map<Text, List<(Int, Int)>>()
  outlines["0"] = [(0, 0), (80_000, 0), (80_000, 50_000), (0, 50_000)]
  for size in 1..40 {
    outlines["{size}"] =
      List.filled_by(2_000, i => if i % 2 == 0 { (i, 0) } else { (78_000 + i, 50_000) })
  }

  json.encode(Drawing { outlines })
}

fn to_print(api: web.Client, id: Str) -> List<Sheet> {
  var path: Url = "/patterns/{id}/plan?piece=0:0"
  for i in 1..200 { path = "{path}&piece={i / 40}:{i % 40}" }
  began = Clock.monotonic()
  plan = api.get_json<Plan>(path)
  Console.print("the largest plan took {Clock.monotonic() - began}")
  plan.to_print
}

fn main() {
  var server = start()
  api = sign_up("ann")

  id = add_pattern(api)
  for i in 0..1_000 { upload(api, id, nth_cell(i), pdf("sheet {i}")) }

  drawing = largest_drawing()
  for name in 0..5 { put(api, "/patterns/{id}/pieces/{name}", drawing) }

  _ = api.get("/patterns/{id}/pieces/0")
  sheets = to_print(api, id)
  if sheets.size != 1_000 { panic("the plan should have every sheet") }
  _ = api.post("/patterns/{id}/printed", :bytes("application/json", json.encode(Printed {
    sheets,
  })))

  largest_file = largest_pdf("replaced")
  upload(api, id, Cell { row: 7, column: 9 }, largest_file)

  // All of that is really on the disk.
  _ = exec.stop(server, :kill, 0s)
  server = start()
  if to_print(api, id) != [Sheet { row: 7, column: 9, revision: 2 }] {
    panic("only the replaced sheet should be left to print")
  }

  download = api.request("/patterns/{id}/sheets/7/9/2", web.Request { max_body: 20 << 20 })
  if download.body != largest_file.bytes { panic("the sheet came back changed") }

  stop(server)
}
