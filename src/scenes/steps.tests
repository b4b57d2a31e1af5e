// What the scenes in this folder share: the steps that members take, and ways to read the replies.
// A scene runs the real server on a simulated network, disk and clock.
//
// Here a `pattern` is its path, a `cell` is a row and a column as in "2/3", and a `choice` is a
// piece and a size as in "sleeve:M".
import server/scenarios { Reply, TestClient, anonymous, as_user, kill, start }
import ../main

pub fn with_server(scenario: fn()) { scenarios.run(main.main, scenario) }

// Kills the server, and starts it again on the same data.
pub fn restart() {
  kill()
  start([])
}

pub fn sign_up(name: Str) -> TestClient {
  as_user(name).with_login(anonymous().post("/join", "name={name}&password={name}+password", :form))
}

pub fn log_in(name: Str) -> TestClient {
  as_user(name)
    .with_login(anonymous().post("/login", "name={name}&password={name}+password", :form))
}

// Returns a client whose every request has an idempotency key that's been used for another.
pub fn with_used_key(member: TestClient, other_pattern: Str) -> TestClient {
  client = member.with_header("idempotency-key", "used")
  expect client.delete("{other_pattern}/printed").status() == 204
  client
}

// A refusal's status and code, as in "409 missing_sheet".
pub fn error_of(reply: Reply) -> Text { "{reply.status()} {reply.text_at("error")}" }

// Where a refusal names what's at fault: in some part of its message, or as its `field`.
pub type Mention = starts_with(Text) | ends_with(Text) | contains(Text) | field(Text)

pub fn expect_refusal(reply: Reply, error: Str, at_fault: Mention) {
  expect error_of(reply) == error
  message = reply.text_at("message")
  match at_fault {
    :starts_with(text) => expect message.starts_with(text)
    :ends_with(text) => expect message.ends_with(text)
    :contains(text) => expect message.contains(text)
    :field(name) => expect reply.text_at("field") == name
  }
}

// Each page is written as its titles.
pub fn catalog_pages(member: TestClient, limit: Int) -> List<Text> {
  var pages = List<Text>(), from = ""
  loop {
    page = member.get("/patterns?limit={limit}&from={from}")
    titles = List.filled_by(page.int_at("patterns.size"), i => page.text_at("patterns.{i}.title"))
    pages.push(titles.join(" "))
    if page.json_at("next") == "null" { return pages }
    from = page.text_at("next")
  }
}

pub fn pdf(text: Str) -> Text { "%PDF-1.7\n% {text}\n%%EOF\n" }

pub fn upload(designer: TestClient, pattern: Str, cell: Str, text: Str) -> Reply {
  designer.call_with_bytes("PUT", "{pattern}/sheets/{cell}", pdf(text))
}

pub fn remove_sheet(designer: TestClient, pattern: Str, cell: Str) {
  expect designer.delete("{pattern}/sheets/{cell}").status() == 204
}

pub fn stage(designer: TestClient, pattern: Str, cell: Str, text: Str) {
  expect upload(designer, "{pattern}/draft", cell, text).status() == 204
}

pub fn publish(designer: TestClient, pattern: Str) -> Reply {
  designer.post("{pattern}/draft/publish", "")
}

// Each of a pattern's sheets is written as row/column/revision.
pub fn listed_sheets(member: TestClient, pattern: Str) -> Text {
  reply = member.get(pattern)
  urls = List.filled_by(reply.int_at("sheets.size"), i => reply.text_at("sheets.{i}.url"))
  urls.join(" ").replace("{pattern}/sheets/", "")
}

pub fn urls_to_print(plan: Reply) -> List<Text> {
  List.filled_by(plan.int_at("to_print.size"), i => plan.text_at("to_print.{i}.url"))
}

// Each sheet is written as row/column/revision.
pub fn to_print(sewer: TestClient, pattern: Str, choice: Str) -> Text {
  urls = urls_to_print(sewer.get("{pattern}/plan?piece={choice}"))
  urls.join(" ").replace("{pattern}/sheets/", "")
}

// Says that the sewer has printed these sheets, each of which is JSON.
pub fn record_sheets(sewer: TestClient, pattern: Str, sheets: [Text]) -> Reply {
  sewer.post("{pattern}/printed", `{"sheets":[` + sheets.join(",") + "]}")
}

// Says that the sewer has printed all that this plan told them to.
pub fn record_plan(sewer: TestClient, pattern: Str, plan: Reply) -> Reply {
  sewer.post("{pattern}/printed", `{"sheets":` + plan.json_at("to_print") + "}")
}

pub fn print_piece(sewer: TestClient, pattern: Str, choice: Str) {
  expect record_plan(sewer, pattern, sewer.get("{pattern}/plan?piece={choice}")).status() == 204
}
