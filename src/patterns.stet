// The routes for the catalog of patterns.
import error
import json { Json }
import server/http { Created, Reply, Request, Response, SignedIn }
import server/verbs { Verbs }
import ./access
import ./layout { Axis, Layout, Millimeters, Position, max_sheets }
import ./sheets { SheetLink }
import ./state { database, Pattern, SizeName, Title }

pub fn add_routes(edit router: http.Router<Text>) {
  router.read("GET /patterns", list)
  router.write("POST /patterns", create)
  router.read("GET /patterns/:id", show)
  router.write("DELETE /patterns/:id", delete)
}

type SheetLength = Millimeters where 0 <= it <= 2_000

// A Layout, as clients send and see it.
data Grid {
  rows: Position,
  columns: Position,
  sheet_width: SheetLength,
  sheet_height: SheetLength,
  column_overlap: SheetLength,
  row_overlap: SheetLength,
}

fn Grid.to_layout(self) -> Layout {
  error.check(@column_overlap < @sheet_width, "column_overlap must be less than sheet_width")
  error.check(@row_overlap < @sheet_height, "row_overlap must be less than sheet_height")
  error.check(@columns * @rows <= max_sheets, "a grid can have at most {max_sheets} sheets")
  Layout {
    across: Axis { count: @columns, length: @sheet_width.units, overlap: @column_overlap.units },
    down: Axis { count: @rows, length: @sheet_height.units, overlap: @row_overlap.units },
  }
}

fn Grid.of_layout(layout: Layout) -> Grid {
  Grid {
    rows: layout.down.count,
    columns: layout.across.count,
    sheet_width: Millimeters.units(layout.across.length),
    sheet_height: Millimeters.units(layout.down.length),
    column_overlap: Millimeters.units(layout.across.overlap),
    row_overlap: Millimeters.units(layout.down.overlap),
  }
}

data NewPattern is Json { title: Title, grid: Grid, draft: Bool = false }
data Summary is Json { id: Text, title: Text }

fn create(caller: SignedIn<Text>, request: Request, new: NewPattern) -> Response {
  layout = new.grid.to_layout()
  database.write(request, caller, (state, tx) => {
    id = tx.new_id()
    pattern = Pattern {
      designer: tx.user_id,
      title: new.title,
      layout,
      is_published: not new.draft,
    }

    state.patterns.insert(id, pattern)
    Created(Summary { id, title: new.title }).respond()
  })
}

type PageSize = Int where 1 <= it <= 200
data PageQuery is http.Query { from: Text = "", limit: PageSize = 50 }

data Catalog { patterns: List<Summary>, next: Text? }
Catalog is Json { writes_null = true }

fn list(caller: SignedIn<Text>, request: Request, query: PageQuery) -> Catalog {
  database.read(request, state => {
    page = state.patterns.all().page(query.from, query.limit, (id, pattern) => {
      if access.may_use(caller.id, pattern) {
        some(Summary { id, title: pattern.title })
      } else {
        none
      }
    })

    Catalog { patterns: page.items, next: page.next }
  })
}

data PieceSizes { name: Text, sizes: List<SizeName> }

data Details is Json {
  id: Text,
  title: Text,
  grid: Grid,
  pieces: List<PieceSizes>,
  sheets: List<SheetLink>,
}

fn show(caller: SignedIn<Text>, request: Request, id: Str) -> Details {
  database.read(request, state => {
    pattern = access.pattern_to_use(state, caller.id, id)
    revisions = state.revisions(pattern.designer, id)
    pieces = state.pieces.all().under((pattern.designer, id)).map(row => {
      (_, _, name) = row.key()
      PieceSizes { name, sizes: row.value().outlines.keys() }
    })

    Details {
      id,
      title: pattern.title,
      grid: Grid.of_layout(pattern.layout),
      pieces,
      sheets: revisions.map((cell, revision) => sheets.link(id, cell, revision)),
    }
  })
}

fn delete(caller: SignedIn<Text>, request: Request, id: Str) -> Response {
  database.write(request, caller, (state, tx) => {
    _ = access.pattern_to_change(state, tx, id)
    state.remove_pattern(tx.user_id, id)
    http.empty(204)
  })
}
