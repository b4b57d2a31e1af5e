// Refuses a write that has anything which its route would ignore. Every request comes through here,
// so that covers a new route too.
import error
import server/http { Request }
import ./queries

// Any other write is taken to have no use for a body.
const routes_with_bodies = [
  "POST /join",
  "POST /login",
  "DELETE /me",
  "POST /patterns",
  "PUT /patterns/:id/sheets/:row/:column",
  "PUT /patterns/:id/draft/sheets/:row/:column",
  "PUT /patterns/:id/pieces/:name*",
  "PUT /patterns/:id/draft/pieces/:name*",
  "POST /patterns/:id/printed",
]

// The library's usual order of refusals, with ours just after a stranger's 401.
pub data NothingIgnored { max_body: Size }

pub NothingIgnored is http.Order<Text> {
  fn answer(self, edit arrived: http.Arrived<Text>, steps: http.OrderSteps<Text>) -> http.Response {
    arrived.require_path()
    route = arrived.require_route()
    if route.writes {
      arrived.require_caller()
      queries.refuse_other_names(arrived.request(), [], "a write takes no query")
      refuse_conditions(arrived.request())
      if not routes_with_bodies.has("{route.method} {arrived.pattern(route)}") {
        arrived.read_body(steps, @max_body) catch error.Error { status: 413, .. } {
          fail stray_body()
        }

        if not says_nothing(arrived.body()) { fail stray_body() }
      }
    }

    arrived.run(steps, route)
  }
}

fn refuse_conditions(request: Request) {
  for name in ["If-Match", "If-None-Match", "If-Unmodified-Since"] {
    if request.header_bytes(http.HeaderToRead.of(name)) is not none {
      fail error.with_field(error.bad_request("a write can't be conditional"), name)
    }
  }
}

fn stray_body() -> error.Error { error.bad_request("this route takes no body") }

// Whether a body is empty or {}, apart from spaces.
fn says_nothing(body: [u8]) -> Bool {
  text = body.filter(byte => not byte.is_space())
  text.is_empty() or text == "\{}".bytes
}
