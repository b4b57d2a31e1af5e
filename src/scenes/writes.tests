// What every write refuses: a query, a condition, a stray body or a used idempotency key.
import server/scenarios { anonymous }
import ./samples {
  Design, add_pattern, medium_cuff, pattern_json, robe_with_every_sheet, robe_with_needed_sheets,
  small_sleeve,
}
import ./steps {
  error_of, expect_refusal, listed_sheets, pdf, print_piece, publish, record_plan, sign_up, stage,
  upload, with_server, with_used_key,
}

with scenarios

// A body that a write accepts, or "" if it takes none.
fn body_for(method: Str, route: Str) -> Text {
  if method == "PUT" {
    return if route.contains("/sheets/") { pdf("new") } else { medium_cuff }
  }

  match route {
    "/join" => `{"name":"cy","password":"cy password"}`
    "/login" => `{"name":"ann","password":"ann password"}`
    "/me" => `{"password":"ann password"}`
    "/patterns" => pattern_json(Design { title: "Cape" })
    "/patterns/:id/printed" if method == "POST" => `{"sheets":[{"row":2,"column":3,"revision":1}]}`
    else => ""
  }
}

test "a write is refused if it has a query, a condition or a body that it would ignore" {
  with_server(() => {
    (ann, bo) = (sign_up("ann"), sign_up("bo"))
    robe = add_pattern(ann, robe_with_needed_sheets)
    print_piece(bo, robe, "sleeve:S")
    stage(ann, robe, "1/2", "staged")
    pages: List<Text> = ["/patterns", robe, "{robe}/printed"]
    before = pages.map(page => bo.get(page).body)

    expect_refusal(ann.delete("{robe}?draft=true"), "400 bad_request", :contains("draft"))
    expect_refusal(
      ann.post("/patterns?draft=true", pattern_json(Design { title: "Cape" })),
      "400 bad_request",
      :contains("draft"),
    )
    expect_refusal(
      upload(ann, robe, "1/1?draft=true", "new"),
      "400 bad_request",
      :contains("draft"),
    )
    expect_refusal(ann.delete("{robe}/pieces/sleeve?size=XL"), "400 bad_request", :contains("size"))
    expect_refusal(bo.delete("{robe}/printed?row=2&column=1"), "400 bad_request", :contains("row"))
    expect_refusal(
      ann.delete("/patterns/nothing?draft=true"),
      "400 bad_request",
      :contains("draft"),
    )
    expect_refusal(bo.delete("{robe}?draft=true"), "400 bad_request", :contains("draft"))
    expect anonymous().delete("{robe}?draft=true").status() == 401

    one_sheet = `{"sheets":[{"row":2,"column":1,"revision":1}]}`
    expect_refusal(
      bo.call("DELETE", "{robe}/printed", one_sheet),
      "400 bad_request",
      :contains("body"),
    )
    expect_refusal(
      ann.post("{robe}/draft/publish", `{"dry_run":true}`),
      "400 bad_request",
      :contains("body"),
    )
    (if_absent, if_same) =
      (ann.with_header("If-None-Match", "*"), ann.with_header("If-Match", `"x"`))
    expect_refusal(
      upload(if_absent, robe, "1/1", "new"),
      "400 bad_request",
      :contains("If-None-Match"),
    )
    expect_refusal(if_same.delete("{robe}/sheets/1/1"), "400 bad_request", :contains("If-Match"))
    expect pages.map(page => bo.get(page).body) == before

    expect if_same.get("{robe}/sheets/1/1/1").status() == 412
    expect bo.call("GET", "{robe}?draft=true", one_sheet).body == before[1]
    expect ann.post("{robe}/draft/publish?&", "\{}").status() == 204
    expect listed_sheets(bo, robe) == "1/1/1 1/2/1 2/1/1 2/3/1"
  })
}

test "a write is refused for its query, then its condition, then its body, and then its caller" {
  with_server(() => {
    (robe, bo) = (add_pattern(sign_up("ann"), robe_with_needed_sheets), sign_up("bo"))
    (if_any, body) = (bo.with_header("If-Match", "*"), `{"a":1}`)
    expect_refusal(if_any.call("DELETE", "{robe}?x=1", body), "400 bad_request", :field("x"))
    expect_refusal(if_any.call("DELETE", robe, body), "400 bad_request", :field("If-Match"))

    refusal = bo.call("DELETE", robe, body)
    expect refusal.status() == 400 and refusal.text_at("message") == "this route takes no body"
    expect error_of(bo.delete(robe)) == "403 not_designer"
  })
}

// This finds a new route by itself.
test "every write is carried out as it was sent, or refused with nothing changed" {
  set_time_limit(5m)
  with_server(() => {
    ann = sign_up("ann")
    robe = add_pattern(ann, robe_with_needed_sheets)
    print_piece(ann, robe, "sleeve:S")
    stage(ann, robe, "1/2", "staged")
    (method, route) = each(scenarios.served_routes().filter(((method, _)) => method != "GET"))
    path =
      route.replace("/patterns/:id", robe).replace(":row/:column", "1/1").replace(":name*", "cuff")
    (body, before) = (body_for(method, route), scenarios.stored_rows())

    for (query, name) in [
      ("draft=true", "draft"),
      ("&first&second=2", "first"),
      ("%64raft=", "draft"),
      ("piece=%ff", "piece"),
      ("=true", "query"),
    ] {
      expect_refusal(ann.call(method, "{path}?{query}", body), "400 bad_request", :contains(name))
    }

    for name in ["If-Match", "If-None-Match", "If-Unmodified-Since"] {
      for value in ["*", `"x"`, " ", "Sat, 29 Oct 1994 19:43:31 GMT"] {
        expect_refusal(
          ann.with_header(name, value).call(method, path, body),
          "400 bad_request",
          :contains(name),
        )
      }
    }

    if body.is_empty() {
      for stray in [`{"draft":true}`, "draft=true", "[]", "null", "\{}\{}", "x".repeat(70_000)] {
        for body_type in scenarios.BodyType.all[..4] {
          expect_refusal(
            ann.call(method, path, stray, body_type),
            "400 bad_request",
            :contains("body"),
          )
        }
      }
    }

    expect scenarios.stored_rows() == before
    (query, nothing) = each(("", ""), ("?", "\{}"), ("?&&", " \{\n}\n"))
    expect ann.call(method, "{path}{query}", if body.is_empty() { nothing } else { body })
      .status() is 200 | 201 | 204
  })
}

test "no write that's refused for its key changes a pattern or what's printed" {
  with_server(() => {
    ann = sign_up("ann")
    robe = add_pattern(ann, robe_with_every_sheet)
    cape = add_pattern(ann, Design { ..robe_with_every_sheet, title: "Cape" })
    print_piece(ann, robe, "sleeve:S")
    client = with_used_key(ann, cape)
    stage(ann, robe, "1/1", "staged")
    pages: List<Text> = ["/patterns", robe, "{robe}/pieces/cuff", "{robe}/printed", "{robe}/draft"]
    before = pages.map(page => ann.get(page).body)
    for reply in [
      client.post("/patterns", pattern_json(Design { title: "Hat" })),
      client.put("{robe}/pieces/cuff", small_sleeve),
      client.delete("{robe}/pieces/sleeve"),
      upload(client, robe, "1/1", "corrected"),
      client.delete("{robe}/sheets/1/1"),
      record_plan(client, robe, ann.get("{robe}/plan?piece=cuff:M")),
      client.delete("{robe}/printed/1/1"),
      client.delete("{robe}/printed"),
      upload(client, "{robe}/draft", "1/2", "staged"),
      client.put("{robe}/draft/pieces/cuff", small_sleeve),
      client.delete("{robe}/draft/pieces/sleeve"),
      publish(client, robe),
      client.delete("{robe}/draft"),
      client.delete(robe),
    ] {
      expect error_of(reply) == "409 key_reused"
    }

    expect pages.map(page => ann.get(page).body) == before
  })
}
