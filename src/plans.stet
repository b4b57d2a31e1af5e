// The route that tells a sewer which sheets to print, and how to tape them together.
import error
import json { Json }
import server/http { Later, Request, SignedIn }
import server/store
import server/verbs { Verbs }
import ./access
import ./geometry { Outline }
import ./layout { Cell, Layout, Millimeters, Position, Revision }
import ./planner { TapingMap }
import ./queries
import ./sheets { SheetLink }
import ./state { database, Piece, PieceKey, PieceTotals, State }
import ./taping { Edge, Join }

const max_choices = 200

type Pieces = store.Table<PieceKey, Piece, store.InMemory, PieceTotals>

pub fn add_routes(edit router: http.Router<Text>) { router.read("GET /patterns/:id/plan", show) }

// This reads ?piece=sleeve:M&piece=cuff:L.
data Choices is http.Query { piece: List<Text> = [] }

pub data PlanView is Json { to_print: List<SheetLink>, maps: List<MapView> }
data MapView { pieces: List<Text>, diagram: List<Text>, sheets: List<SheetView> }

data SheetView {
  row: Position,
  column: Position,
  revision: Int,
  printed: Bool,
  tape: List<JoinView>,
}

data JoinView { edge: Edge, over_row: Int, over_column: Int, overlap: Millimeters }

fn show(caller: SignedIn<Text>, request: Request, id: Str, query: Later<Choices>) -> PlanView {
  // Reading `Choices` skips any other name, which would leave a piece out of the plan.
  reason: Literal = "a plan's only parameter is piece, as in ?piece=sleeve:M"
  queries.refuse_other_names(request, ["piece"], reason)

  choices = Set.of(query.read().piece).keys()
  error.check(
    1 <= choices.size <= max_choices,
    "choose 1 to {max_choices} pieces, as in ?piece=sleeve:M",
  )

  database.read(request, state => plan_for(state, caller, id, choices))
}

// The stored outline that a choice such as "sleeve:M" names.
spec fn stored_outline(state: State, id: Str, choice: Str) -> Outline? {
  pattern = try state.patterns.row(id)
  outline_among(state.pieces, pattern.designer, id, choice)
}

spec fn outline_among(pieces: Pieces, designer: Str, id: Str, choice: Str) -> Outline? {
  (name, size) = choice.cut(':')
  piece = try pieces.row((designer, id, name))
  piece.outlines.get(try size)
}

// Some part of a chosen piece is on the sheet.
pub spec fn is_needed(state: State, id: Str, choices: [Text], cell: Cell) -> Bool {
  pattern = state.patterns.row(id) else return false
  any choice in choices {
    stored_outline(state, id, choice) is some(outline) and pattern.layout.needs(outline, cell)
  }
}

pub fn plan_for(state: State, caller: SignedIn<Text>, id: Str, choices: [Text]) -> PlanView {
  // The reply lists just the needed sheets whose current revision this sewer hasn't printed.
  claim if succeeds {
    every cell: Cell {
      (any link in result.to_print { link.row == cell.row and link.column == cell.column })
        == (is_needed(state, id, choices, cell)
          and state.printout((caller.id, id), cell) != state.sheet(id, cell)?.revision)
    }
  }

  // It lists each once, at its current revision.
  claim if succeeds {
    result.to_print.all_distinct(link => (link.row, link.column))
  }

  claim if succeeds {
    every link in result.to_print {
      state.sheet(id, Cell { row: link.row, column: link.column })?.revision == link.revision
    }
  }

  // A sheet on a map is marked as printed just when this sewer has printed its current revision.
  claim if succeeds {
    every map in result.maps {
      every sheet in map.sheets {
        cell = Cell { row: sheet.row, column: sheet.column }
        sheet.printed == (state.printout((caller.id, id), cell) == state.sheet(id, cell)?.revision)
      }
    }
  }

  // Every choice is named on a map.
  claim if succeeds {
    every choice in choices {
      any map in result.maps { map.pieces.has(choice) }
    }
  }

  // There's a plan just when the pattern is published or the sewer's own, the choices are known,
  // and their sheets have been uploaded.
  claim succeeds
    == ((state.patterns.row(id) is some(stored)
        and (stored.is_published or stored.designer == caller.id))
      and (every choice in choices { stored_outline(state, id, choice) is not none })
      and every cell: Cell {
        if is_needed(state, id, choices, cell) { state.sheet(id, cell) is not none }
      })

  pattern = access.pattern_to_use(state, caller.id, id)
  outlines = choices.map(choice => chosen_outline(state.pieces, pattern.designer, id, choice))
  current = state.revisions(pattern.designer, id)
  printed = access.printed_by_caller(state, caller, id)
  prove every i in 0..choices.size { stored_outline(state, id, choices[i]) == outlines[i] }
  prove every cell: Cell { current.get(cell) == state.sheet(id, cell)?.revision }
  prove every cell: Cell {
    is_needed(state, id, choices, cell) == planner.is_needed(pattern.layout, outlines, cell)
  }

  // The planner requires this, and checks it too.
  prove if state.outlines_are_on_grids() { outlines.all(outline => pattern.layout.holds(outline)) }
  plan = planner.plan(pattern.layout, outlines, current, printed) catch e {
    fail error.conflict(
      "the pattern has no sheet at row {e.cell.row}, column {e.cell.column}",
      code: "missing_sheet",
    )
  }

  PlanView {
    to_print: plan.to_print.map(cell => sheets.link(id, cell, current[cell])),
    maps: plan.maps.map(map => map_view(map, choices, pattern.layout, current, printed)),
  }
}

// This isn't given the whole State, so that proofs/privacy.stet's proof needn't look inside it.
fn chosen_outline(pieces: Pieces, designer: Str, id: Str, choice: Str) -> Outline {
  claim succeeds == (outline_among(pieces, designer, id, choice) is not none)
  claim if succeeds { outline_among(pieces, designer, id, choice) == result }

  (name, rest) = choice.cut(':')
  size = error.check_field("piece", rest, "must be a name and a size, as in sleeve:M")
  piece = pieces.get((designer, id, name))
    else fail unknown_choice(choice, "the pattern has no such piece", code: "unknown_piece")
  piece.outlines.get(size)
    else fail unknown_choice(choice, "the piece doesn't come in that size", code: "unknown_size")
}

// The message begins with the choice. As a field, it's sent back to the client but isn't logged.
fn unknown_choice(choice: Str, reason: error.Sentence, code: error.Sentence) -> error.Error {
  error.with_field(error.new(404, reason, code), choice)
}

fn map_view(
  map: TapingMap,
  choices: [Text],
  layout: Layout,
  current: Map<Cell, Revision>,
  printed: Map<Cell, Revision>,
) -> MapView {
  MapView {
    pieces: map.pieces.map(index => choices[index]),
    diagram: taping.diagram(map.cells),
    sheets: map.cells.map(cell => SheetView {
      row: cell.row,
      column: cell.column,
      revision: current[cell],
      printed: planner.is_printed(cell, current, printed),
      tape: taping.joins(layout, map.cells, cell).map(join_view),
    }),
  }
}

fn join_view(join: Join) -> JoinView {
  JoinView {
    edge: join.edge,
    over_row: join.neighbor.row,
    over_column: join.neighbor.column,
    overlap: Millimeters.units(join.overlap),
  }
}
