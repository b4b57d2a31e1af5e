// Checking and publishing the slowest draft mustn't hold up other members.
//
// Ann checks and publishes a draft with her whole quota of corners, on a grid that's mostly empty.
// Meanwhile Bo keeps writing, and she keeps staging a small piece.
import json { Json }
import tasks
import web
import ./built { Cell, add_pattern, put, sign_up, staged_sheet_path, start, stop }

data Preview is Json { published: Bool, missing: List<Cell> }

// Each edge spans the grid and misses most of its sheets, which is the slowest kind.
fn slow_drawing() -> Text {
  outline = List.filled_by(125, i => if i % 2 == 0 { "[{i},1]" } else { "[{79_000 + i},49999]" })
  `{"outlines":{` + List.filled_by(40, i => "\"{i}\":[{outline.join(",")}]").join(",") + "}}"
}

fn small_drawing(x: Int) -> Text { "\{\"outlines\":\{\"M\":[[1,1],[1,8],[{x % 99},1]]}}" }

// Runs `slow`, and `meanwhile` again and again until that ends. How long Bo waits depends on the
// machine, so this only fails if he waited for much of the time that `slow` took.
fn run_beside<E>(what: Str, slow: fn() fails E, meanwhile: concurrent fn(Int) fails E) {
  began = Clock.monotonic()
  (_, longest) = tasks.all(
    () => {
      slow()
      tasks.cancel_siblings()
    },
    () => {
      var longest = 0s, count = 0
      while tasks.sleep(10ms) is :woke {
        sent = Clock.monotonic()
        tasks.uncanceled(1m, () => meanwhile(count))
        longest = max(longest, Clock.monotonic() - sent)
        count += 1
      }

      longest
    },
  )

  took = Clock.monotonic() - began
  Console.print("{what} took {took}, and held others up for {longest}")
  if longest > max(1s, took / 4) { panic("{what} held others up") }
}

fn main() {
  server = start(log: :file("server.log", :truncate))
  (ann, bo) = (sign_up("ann"), sign_up("bo"))
  (id, other) = (add_pattern(ann, is_draft: true), add_pattern(bo, is_draft: true))
  drawing = slow_drawing()
  _ = tasks.map_index(999, max_tasks: 8, i => put(ann, "/patterns/{id}/draft/pieces/{i}", drawing))

  run_beside(
    "checking",
    () => {
      reply = ann.request("/patterns/{id}/draft", web.Request { timeout: 5m })
      for cell in json.decode<Preview>(reply.body).missing {
        put(ann, staged_sheet_path(id, cell), "%PDF-1.7")
      }
    },
    i => put(bo, "/patterns/{other}/pieces/cuff", small_drawing(i)),
  )

  run_beside(
    "publishing",
    () => {
      _ = ann.request("/patterns/{id}/draft/publish", web.Request { method: "POST", timeout: 5m })
    },
    i => {
      put(bo, "/patterns/{other}/pieces/cuff", small_drawing(i))
      put(ann, "/patterns/{id}/draft/pieces/cuff", small_drawing(i))
    },
  )

  _ = bo.get("/patterns/{id}/plan?piece=0:0&piece=998:39&piece=cuff:M")
  stop(server)
}
