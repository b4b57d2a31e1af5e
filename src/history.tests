// Takes the server and the model through the same drawn history, and compares them at every step.
import json { Json }
import random
import server/scenarios { TestClient }
import ./model { Corners, Entry, Grid, Millimeters, Outlines, Pattern, Place, millimeters }
import ./scenes/steps { error_of, expect_refusal, restart, sign_up, with_server }

// Pieces stay in the last four of eleven columns, where the sheets' names have two lengths.
const rows = 3
const first_column = 8
const columns = 11
const names = ["sleeve", "cuff", "hood", "cape"]
const sizes = ["S", "M"]
const sewers = ["ann", "bo"]
const texts = ["first", "second", "third"]

// The weights see to it that there's usually a plan to compare, and something printed.
table Step      | weight: Int {
  upload        | 5
  remove        | 2
  draw          | 4
  erase         | 1
  print         | 4
  record        | 4
  forget        | 2
  forget_all    | 1
  start_over    | 1
  restart       | 1
  stage_file    | 3
  stage_piece   | 3
  stage_removal | 1
  empty_draft   | 1
  publish       | 3
  overtake      | 3
  settle        | 3
}

// Ann has designed two patterns, which she and Bo sew.
type History {
  clients: Map<Text, TestClient>,
  patterns: List<Pattern> = [],
  // One folder, with every file that has been downloaded, by the name that it was sent under.
  downloads: Map<Text, Text> = Map(),
  // Every drawing that has been sent, by its pattern's path and its piece's name.
  drawings: Map<(Text, Text), List<Outlines>> = Map(),
  rng: random.Rng,
}

test "every plan is the model's, whatever came before" (seed: u32) with scenarios {
  set_time_limit(5m)
  with_server(() => run(sign_up("ann"), sign_up("bo"), seed, length: 70))
}

fn run(ann: TestClient, bo: TestClient, seed: u32, length: Int) {
  var history = History { clients: Map.of_pairs([("ann", ann), ("bo", bo)]), rng: random.new(seed) }
  for which in 0..2 { history.add_pattern(which) }
  for _ in 0..length {
    history.take_step()
    history.compare()
  }
}

fn History.pick<T: Copy>(edit self, items: [T]) -> T { items[@rng.below(items.size)] }

fn History.pick_place(edit self) -> Place {
  (1 + @rng.below(rows), first_column + @rng.below(columns - first_column + 1))
}

// Half of the uploads go where a sheet is missing, so that removed ones often come back.
fn History.pick_place_to_fill(edit self, which: Int) -> Place {
  missing = @patterns[which].missing()
  if not missing.is_empty() and @rng.below(2) == 0 { @pick(missing) } else { @pick_place() }
}

fn History.take_step(edit self) {
  // Most steps are on the first pattern, so that they build on each other.
  which = if @rng.below(4) == 0 { 1 } else { 0 }
  sewer = @pick(sewers)
  match @pick(Step.all.flat_map(step => List.filled(step.weight, step))) {
    :upload => @upload(which, @pick_place_to_fill(which), @pick(texts))
    :remove => @remove(which, @pick_place())
    :draw => @draw(which, @pick(names), is_staged: false)
    :erase => @erase(which, @pick(names))
    :print => @print(which, sewer)
    :record => @record(which, sewer)
    :forget => @forget(which, sewer)
    :forget_all => @forget_all(which, sewer)
    :start_over => @start_over(which)
    :stage_file => @stage_file(which, @pick_place_to_stage(which), @pick(texts))
    :stage_piece => @draw(which, @pick(names), is_staged: true)
    :stage_removal => @stage_removal(which, @pick(names))
    :empty_draft => @empty_draft(which)
    :publish => @publish(which)
    :overtake => @overtake(which)
    :settle => @settle(which)
    :restart => restart()
  }
}

// Adds a pattern with every piece, and most of its sheets.
fn History.add_pattern(edit self, which: Int) {
  grid = Grid {
    rows,
    columns,
    sheet_width: 9,
    sheet_height: 12,
    column_overlap: @pick([0, 1, 2, 5]),
    row_overlap: @pick([0, 1, 3, 7]),
  }

  body = json.object()
    .put("title", "Costume")
    .object(
      "grid",
      json.object()
        .put("rows", rows)
        .put("columns", columns)
        .put("sheet_width", millimeters(grid.sheet_width))
        .put("sheet_height", millimeters(grid.sheet_height))
        .put("column_overlap", millimeters(grid.column_overlap))
        .put("row_overlap", millimeters(grid.row_overlap)),
    )
  id = @clients["ann"].post("/patterns", body.finish()).text_at("id")
  @patterns.insert(which, Pattern("/patterns/{id}", grid))

  for name in names { @draw(which, name, is_staged: false) }
  for row in 1..=rows {
    for column in first_column - 1..=columns {
      if @rng.below(30) > 0 { @upload(which, (row, column), "first") }
    }
  }
}

fn History.start_over(edit self, which: Int) {
  expect @clients["ann"].delete(@patterns[which].path).status() == 204
  for _, client in @clients { expect_gone(client, @patterns[which]) }
  @patterns.remove(which)
  @add_pattern(which)
}

// Every route of a deleted pattern gets 404, whatever it had and whatever was printed of it.
fn expect_gone(client: TestClient, pattern: Pattern) {
  var requests = List<(Text, Text, Text)>()
  for row in 1..=rows {
    for column in first_column - 1..=columns {
      revision = max(pattern.revision((row, column)), 1)
      requests.push(("DELETE", "/printed/{row}/{column}", ""))
      requests.push(("GET", "/sheets/{row}/{column}/{revision}", ""))
      requests.push(("DELETE", "/sheets/{row}/{column}", ""))
    }
  }

  requests.append([
    ("GET", "", ""),
    ("GET", "/plan?piece=sleeve:S", ""),
    ("GET", "/pieces/sleeve", ""),
    ("PUT", "/pieces/sleeve", `{"outlines":{"S":[[1,1],[1,8],[8,1]]}}`),
    ("DELETE", "/pieces/sleeve", ""),
    ("PUT", "/sheets/1/1", "%PDF-1.7"),
    ("GET", "/printed", ""),
    ("POST", "/printed", `{"sheets":[{"row":1,"column":1,"revision":1,"url":""}]}`),
    ("DELETE", "/printed", ""),
    ("PUT", "/draft/sheets/1/1", "%PDF-1.7"),
    ("GET", "/draft/sheets/1/1", ""),
    ("PUT", "/draft/pieces/sleeve", `{"outlines":{"S":[[1,1],[1,8],[8,1]]}}`),
    ("GET", "/draft/pieces/sleeve", ""),
    ("DELETE", "/draft/pieces/sleeve", ""),
    ("GET", "/draft", ""),
    ("POST", "/draft/publish", ""),
    ("DELETE", "/draft", ""),
    ("DELETE", "", ""),
  ])

  for (method, route, body) in requests {
    status = client.call(method, "{pattern.path}{route}", body).status()
    expect (method, route, status) == (method, route, 404)
  }
}

fn file_for(pattern: Pattern, place: Place, text: Str) -> Text {
  "%PDF-1.7 {pattern.path} {place} {text}"
}

fn History.upload(edit self, which: Int, place: Place, text: Str) {
  edit pattern = @patterns[which]
  (url, file) = ("{pattern.path}/sheets/{place.0}/{place.1}", file_for(pattern, place, text))
  pattern.upload(place, file)
  expect @clients["ann"].call_with_bytes("PUT", url, file).int_at("revision")
    == pattern.revision(place)
}

fn History.remove(edit self, which: Int, place: Place) {
  edit pattern = @patterns[which]
  status = @clients["ann"].delete("{pattern.path}/sheets/{place.0}/{place.1}").status()
  expect status == if pattern.remove(place) { 204 } else { 404 }
  for revision in 1..=pattern.revision(place) {
    expect @clients["bo"].get(pattern.url(place, revision)).status() == 404
  }
}

// Outlines come in all sizes from a speck up. Some cross themselves, and a few leave the grid.
fn History.pick_outline(edit self, grid: Grid) -> Corners {
  (first, last) = (grid.sheet((1, first_column)), grid.sheet((rows, columns)))
  span = @pick([2, 6, 10, 16])
  left = first.left + @rng.below(last.right - first.left - span + 2)
  top = @rng.below(last.bottom - span + 2)
  var corners = Corners()
  for _ in 0..3 + @rng.below(4) {
    corners.push((left + @rng.below(span + 1), top + @rng.below(span + 1)))
  }

  corners
}

data Drawing is Json { outlines: Map<Text, List<(Millimeters, Millimeters)>> }

// A third of the drawings are one of the piece's last two again.
fn History.pick_outlines(edit self, which: Int, name: Str) -> Outlines {
  key: (Text, Text) = (@patterns[which].path, name)
  if @drawings.get(key) is some(earlier) and @rng.below(3) == 0 {
    return @pick(copy earlier.last_items(2))
  }

  var outlines = Outlines()
  for size in sizes {
    if outlines.size > 0 and @rng.below(5) == 0 { continue }
    outlines[size] = @pick_outline(@patterns[which].grid)
  }

  @drawings.get_or_insert(key, []).push(outlines)
  outlines
}

// The sizes are sent in any order.
fn History.draw(edit self, which: Int, name: Str, is_staged: Bool) {
  outlines = @pick_outlines(which, name)
  var order = outlines.keys(), drawing = Drawing { outlines: Map() }
  @rng.shuffle(edit order)
  for size in order {
    drawing.outlines[size] = outlines[size].map(((x, y)) => (millimeters(x), millimeters(y)))
  }

  edit pattern = @patterns[which]
  path = if is_staged { "{pattern.path}/draft" } else { pattern.path }
  reply = @clients["ann"].put("{path}/pieces/{name}", json.encode(drawing))
  is_taken = if is_staged {
    pattern.stage_piece(name, outlines)
  } else {
    pattern.draw(name, outlines)
  }

  expect reply.status() == if is_taken { 204 } else { 400 }
  if is_taken { return }

  at_fault = order.filter(size => pattern.grid.places_under(outlines[size]) is none)
  expect reply.text_at("error") == "off_grid"
  expect at_fault.any(size => reply.text_at("message").starts_with("{size}:"))
}

fn History.erase(edit self, which: Int, name: Str) {
  edit pattern = @patterns[which]
  status = @clients["ann"].delete("{pattern.path}/pieces/{name}").status()
  expect status == if pattern.erase(name) { 204 } else { 404 }
}

// Half of the files go where one is missing, so that a refused draft can be mended.
fn History.pick_place_to_stage(edit self, which: Int) -> Place {
  missing = @patterns[which].as_drafted().missing()
  if not missing.is_empty() and @rng.below(2) == 0 { @pick(missing) } else { @pick_place() }
}

fn History.stage_file(edit self, which: Int, place: Place, text: Str) {
  edit pattern = @patterns[which]
  (url, file) = ("{pattern.path}/draft/sheets/{place.0}/{place.1}", file_for(pattern, place, text))
  pattern.stage_file(place, file)
  expect @clients["ann"].call_with_bytes("PUT", url, file).status() == 204
  @download(url, "ann", file)
}

fn History.stage_removal(edit self, which: Int, name: Str) {
  edit pattern = @patterns[which]
  status = @clients["ann"].delete("{pattern.path}/draft/pieces/{name}").status()
  expect status == if pattern.stage_removal(name) { 204 } else { 404 }
}

// Changes things outside the draft, just where something is staged.
fn History.overtake(edit self, which: Int) {
  for place in @patterns[which].staged_places() {
    if @rng.below(3) == 0 { @remove(which, place) }
    for _ in 0..@rng.below(3) { @upload(which, place, @pick(texts)) }
  }

  for name in @patterns[which].staged_names() {
    if @rng.below(3) == 0 { @erase(which, name) }
    for _ in 0..@rng.below(3) { @draw(which, name, is_staged: false) }
  }
}

// Stages something again wherever the draft is overtaken.
fn History.settle(edit self, which: Int) {
  for place in @patterns[which].overtaken_places() { @stage_file(which, place, @pick(texts)) }
  for name in @patterns[which].overtaken_names() {
    if @rng.below(2) == 0 {
      @stage_removal(which, name)
    } else {
      @draw(which, name, is_staged: true)
    }
  }
}

fn History.empty_draft(edit self, which: Int) {
  edit pattern = @patterns[which]
  expect @clients["ann"].delete("{pattern.path}/draft").status() == 204
  pattern.empty_draft()
}

fn History.publish(edit self, which: Int) {
  drafted = @patterns[which].as_drafted()
  reply = @clients["ann"].post("{drafted.path}/draft/publish", "")
  if drafted.missing().first() is some((row, column)) {
    expect_refusal(reply, "409 missing_sheet", :ends_with("row {row}, column {column}"))
    return
  }

  overtaken: List<Text> = @patterns[which].overtaken_places()
      .map(((row, column)) => "row {row}, column {column}")
    + @patterns[which].overtaken_names()
  if not overtaken.is_empty() {
    expect error_of(reply) == "409 overtaken"
    expect overtaken.any(it => reply.text_at("message").contains(it))
    return
  }

  expect reply.status() == 204
  @patterns[which] = drafted
}

fn History.compare_draft(self, which: Int) {
  pattern = @patterns[which]
  reply = @clients["ann"].get("{pattern.path}/draft")
  expect json.decode<model.Changes>(reply.body) == pattern.changes()

  drafted = pattern.as_drafted()
  expect reply.int_at("missing.size") == drafted.missing().size
  for i, place in drafted.missing() {
    expect (reply.int_at("missing.{i}.row"), reply.int_at("missing.{i}.column")) == place
    expect drafted.needs(reply.text_at("missing.{i}.needed_by"), place)
  }
}

// Choices come in any order, may repeat, and are now and then unknown.
fn History.pick_choices(edit self, which: Int) -> List<Text> {
  var choices = List<Text>()
  count = 1 + @rng.below(6)
  while choices.size < count {
    choice = "{@pick(names)}:{@pick(sizes)}"
    if @patterns[which].offers(choice) or @rng.below(10) == 0 { choices.push(choice) }
  }

  choices
}

// A choice's name and value in a query. Now and then the name is mistyped, or left out.
fn History.pick_parameter(edit self, choice: Str) -> (Text, Text) {
  if @rng.below(25) > 0 { return ("piece", choice) }

  var name = "piece"
  match @rng.below(4) {
    0 => name.insert(@rng.below(name.size + 1), "{Char(u8(@rng.below(256)))}")
    1 => name.truncate(@rng.below(name.size))
    2 => name = @pick(["Piece", "piece[]", "amp;piece"])
    else => return (choice, "")
  }

  (name, choice)
}

// Writes a query in one of the ways that mean the same, with needless escapes and a stray &.
fn History.spell_query(edit self, query: [(Text, Text)]) -> Text {
  var parts = List<Text>()
  for (name, value) in query {
    escaped = name.percent_encode().replace("p", @pick(["p", "p", "%70"]))
    parts.push(if value.is_empty() { escaped } else { "{escaped}={value}" })
  }

  if @rng.below(4) == 0 { parts.insert(@rng.below(parts.size + 1), "") }
  parts.join("&")
}

// Asks for a plan, and expects the model's whole answer.
fn History.plan(edit self, which: Int, sewer: Str) -> model.Plan? {
  var query = List<(Text, Text)>()
  for choice in @pick_choices(which) { query.push(@pick_parameter(choice)) }
  spelled = @spell_query(query)
  pattern = @patterns[which]
  reply = @clients[sewer].get("{pattern.path}/plan?{spelled}")
  match pattern.plan(sewer, query) {
    :plan(plan) => {
      expect reply.body == json.encode(plan)
      return plan
    }
    :unknown_name(name) => expect_refusal(reply, "400 bad_request", :starts_with(name))
    :unknown_piece(choice) => expect_refusal(reply, "404 unknown_piece", :starts_with(choice))
    :unknown_size(choice) => expect_refusal(reply, "404 unknown_size", :starts_with(choice))
    :missing(places) => {
      expect error_of(reply) == "409 missing_sheet"
      expect places.any(
        ((row, column)) => reply.text_at("message").ends_with("row {row}, column {column}")
      )
    }
  }

  none
}

fn History.download(edit self, url: Str, member: Str, expected: Text?) {
  reply = @clients[member].get(url)
  expect reply.body == expected

  // Like curl, they keep any file that already has that name, and that's what they print.
  saved = @downloads.get_or_insert(reply.header("content-disposition"), reply.body)
  expect saved == reply.body
}

fn History.print(edit self, which: Int, sewer: Str) {
  plan = @plan(which, sewer) else return
  for link in plan.to_print {
    @download(link.url, sewer, @patterns[which].file((link.row, link.column)))
  }

  // Now and then they send the list to the other pattern by mistake.
  entries = plan.to_print.map(link => Entry {
    row: link.row,
    column: link.column,
    revision: link.revision,
    url: link.url,
  })

  @send_printed(if @rng.below(6) == 0 { 1 - which } else { which }, sewer, entries)
}

// An entry's url is usually left out or right. Otherwise it's wrong in just one way.
fn History.pick_url(edit self, which: Int, place: Place, revision: Int) -> Text? {
  right = @patterns[which].url(place, revision)
  wrong: List<Text> = [
    @patterns[1 - which].url(place, revision),
    @patterns[which].url((place.0 % rows + 1, place.1), revision),
    @patterns[which].url((place.0, place.1 - 1), revision),
    @patterns[which].url(place, revision + 1),
    "{right}0",
    "https://example.com{right}",
    "",
  ]

  match @rng.below(5) {
    0 => @pick(wrong)
    1 | 2 => right
    else => none
  }
}

// Says that some sheets were printed, at revisions that may be past or yet to come.
fn History.record(edit self, which: Int, sewer: Str) {
  var entries = List<Entry>()
  for _ in 0..@rng.below(4) {
    place = @pick_place()
    revision = max(@patterns[which].revision(place) + @pick([-1, 0, 0, 0, 1]), 1)
    url = @pick_url(which, place, revision)
    entries.push(Entry { row: place.0, column: place.1, revision, url })
  }

  @send_printed(which, sewer, entries)
}

data Printed is Json { sheets: List<Entry> }

fn History.send_printed(edit self, which: Int, sewer: Str, sheets: [Entry]) {
  edit pattern = @patterns[which]
  reply = @clients[sewer].post("{pattern.path}/printed", json.encode(Printed { sheets }))
  match pattern.record(sewer, sheets) {
    :recorded => expect reply.status() == 204
    :wrong_url => expect error_of(reply) == "400 wrong_url"
    :not_current => expect error_of(reply) == "409 not_current"
  }
}

fn History.forget(edit self, which: Int, sewer: Str) {
  place = @pick_place()
  edit pattern = @patterns[which]
  status = @clients[sewer].delete("{pattern.path}/printed/{place.0}/{place.1}").status()
  expect status == if pattern.forget(sewer, place) { 204 } else { 404 }
}

fn History.forget_all(edit self, which: Int, sewer: Str) {
  edit pattern = @patterns[which]
  expect @clients[sewer].delete("{pattern.path}/printed").status() == 204
  pattern.forget_all(sewer)
}

fn History.compare(edit self) {
  for which in 0..2 {
    @compare_draft(which)
    for sewer in sewers {
      _ = @plan(which, sewer)
      pattern = @patterns[which]
      expect @clients[sewer].get("{pattern.path}/printed").body == pattern.printed_json(sewer)
    }
  }
}
