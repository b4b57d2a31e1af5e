// The routes for the catalog of patterns.
import error
import json { Json }
import server/http { Created, Reply, Request, Response, SignedIn }
import server/verbs { Verbs }
import ./layout { Axis, Layout, Millimeters, Position, max_sheets }
import ./state { database, Pattern, Title }

pub fn add_routes(edit router: http.Router<Text>) { router.write("POST /patterns", create) }

type SheetLength = Millimeters where 0 <= it <= 2_000

// A Layout, as clients send and see it.
data Grid {
  rows: Position,
  columns: Position,
  sheet_width: SheetLength,
  sheet_height: SheetLength,
  column_overlap: SheetLength,
  row_overlap: SheetLength,
}

fn Grid.to_layout(self) -> Layout {
  error.check(@column_overlap < @sheet_width, "column_overlap must be less than sheet_width")
  error.check(@row_overlap < @sheet_height, "row_overlap must be less than sheet_height")
  error.check(@columns * @rows <= max_sheets, "a grid can have at most 1,000 sheets")
  Layout {
    across: Axis { count: @columns, length: @sheet_width.units, overlap: @column_overlap.units },
    down: Axis { count: @rows, length: @sheet_height.units, overlap: @row_overlap.units },
  }
}

data NewPattern is Json { title: Title, grid: Grid }
data Summary is Json { id: Text, title: Text }

fn create(caller: SignedIn<Text>, request: Request, new: NewPattern) -> Response {
  layout = new.grid.to_layout()
  database.write(request, caller, (state, tx) => {
    id = tx.new_id()
    state.patterns.insert(id, Pattern { designer: tx.user_id, title: new.title, layout })
    Created(Summary { id, title: new.title }).respond()
  })
}
