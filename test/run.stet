// Runs the built server at its largest sizes: a grid of 1,000 sheets, a sheet of 20 MiB, pieces of
// 40 sizes with 2,000 corners each, and a plan for 200 of those outlines.
import exec
import json { Json }
import web
import ./built { sign_up, start, upload }

data Pattern is Json { id: Text }
data Drawing is Json { outlines: Map<Text, List<(Int, Int)>> }
data Sheet { row: Int, column: Int, revision: Int }
data Plan is Json { to_print: List<Sheet> }
data Printed is Json { sheets: List<Sheet> }

const largest_pattern = `{"title":"Tent","grid":{"rows":25,"columns":40,"sheet_width":2000,`
  + `"sheet_height":2000,"column_overlap":0,"row_overlap":0}}`

// Size 0 covers the whole grid. The others are the slowest kind, whose every edge spans the grid
// and misses most of its sheets.
fn largest_drawing() -> Text {
  var outlines = Map<Text, List<(Int, Int)>>()
  outlines["0"] = [(0, 0), (80_000, 0), (80_000, 50_000), (0, 50_000)]
  for size in 1..40 {
    outlines["{size}"] =
      List.filled_by(2_000, i => if i % 2 == 0 { (i, 0) } else { (78_000 + i, 50_000) })
  }

  json.encode(Drawing { outlines })
}

fn to_print(api: web.Client, id: Str) -> List<Sheet> {
  var path: Url = "/patterns/{id}/plan?piece=0:0"
  for i in 1..200 { path = "{path}&piece={i / 40}:{i % 40}" }
  began = Clock.monotonic()
  plan = api.get_json<Plan>(path)
  Console.print("the largest plan took {Clock.monotonic() - began}")
  plan.to_print
}

fn main() {
  var server = start()
  api = sign_up("ann")

  id = api.post_json<Pattern>("/patterns", largest_pattern).id
  for i in 0..1_000 {
    upload(api, id, i / 40 + 1, i % 40 + 1, "%PDF-1.7\n% sheet {i}\n")
  }

  drawing = largest_drawing()
  for name in 0..5 {
    request = web.Request { method: "PUT", body: :bytes("application/json", drawing) }
    _ = api.request("/patterns/{id}/pieces/{name}", request)
  }

  _ = api.get("/patterns/{id}/pieces/0")
  sheets = to_print(api, id)
  if sheets.size != 1_000 { panic("the plan should have every sheet") }
  _ = api.post("/patterns/{id}/printed", :bytes("application/json", json.encode(Printed {
    sheets,
  })))

  largest_file = "%PDF-1.7\n".pad_end(20 << 20)
  upload(api, id, 7, 9, largest_file)

  // All of that is really on the disk.
  _ = exec.stop(server, :kill, 0s)
  server = start()
  if to_print(api, id) != [Sheet { row: 7, column: 9, revision: 2 }] {
    panic("only the replaced sheet should be left to print")
  }

  download = api.request("/patterns/{id}/sheets/7/9/2", web.Request { max_body: 20 << 20 })
  if download.body != largest_file.bytes { panic("the sheet came back changed") }

  if exec.stop(server, :term, 10s) is not :exited(0) { panic("the server didn't stop cleanly") }
}
