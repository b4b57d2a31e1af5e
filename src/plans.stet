// The route that tells a sewer which sheets to print, and how to tape them together.
import error
import json { Json }
import server/http { Request, SignedIn }
import server/verbs { Verbs }
import ./access
import ./geometry { Outline }
import ./layout { Cell, Layout, Millimeters, Revision }
import ./planner { TapingMap }
import ./sheets { SheetLink }
import ./state { database, State }
import ./taping { Edge, Join }

const max_choices = 200

pub fn add_routes(edit router: http.Router<Text>) { router.read("GET /patterns/:id/plan", show) }

// This reads ?piece=sleeve:M&piece=cuff:L.
data Choices is http.Query { piece: List<Text> = [] }

data PlanView is Json { to_print: List<SheetLink>, maps: List<MapView> }
data MapView { pieces: List<Text>, diagram: List<Text>, sheets: List<SheetView> }
data SheetView { row: Int, column: Int, revision: Int, printed: Bool, tape: List<JoinView> }
data JoinView { edge: Edge, over_row: Int, over_column: Int, overlap: Millimeters }

fn show(caller: SignedIn<Text>, request: Request, id: Str, query: Choices) -> PlanView {
  choices = Set.of(query.piece).keys()
  error.check(
    1 <= choices.size <= max_choices,
    "choose 1 to {max_choices} pieces, as in ?piece=sleeve:M",
  )

  database.read(request, state => {
    pattern = error.found(state.patterns.get(id))
    outlines = choices.map(choice => chosen_outline(state, pattern.designer, id, choice))
    current = state.revisions(pattern.designer, id)
    printed = access.printed_by_caller(state, caller, id)
    plan = planner.plan(pattern.layout, outlines, current, printed) catch e {
      fail error.conflict(
        "the designer hasn't uploaded the sheet at row {e.cell.row}, column {e.cell.column}",
        code: "missing_sheet",
      )
    }

    PlanView {
      to_print: plan.to_print.map(cell => sheets.link(id, cell, current[cell])),
      maps: plan.maps.map(map => map_view(map, choices, pattern.layout, current, printed)),
    }
  })
}

fn chosen_outline(state: State, designer: Str, id: Str, choice: Str) -> Outline {
  (name, rest) = choice.cut(':')
  size = error.check_field("piece", rest, "must be a name and a size, as in sleeve:M")
  piece = state.pieces.get((designer, id, name))
    else fail error.new(404, "the pattern has no such piece", code: "unknown_piece")
  piece.outlines.get(size)
    else fail error.new(404, "a piece doesn't come in that size", code: "unknown_size")
}

fn map_view(
  map: TapingMap,
  choices: [Text],
  layout: Layout,
  current: Map<Cell, Revision>,
  printed: Map<Cell, Revision>,
) -> MapView {
  MapView {
    pieces: map.pieces.map(index => choices[index]),
    diagram: taping.diagram(map.cells),
    sheets: map.cells.map(cell => SheetView {
      row: cell.row,
      column: cell.column,
      revision: current[cell],
      printed: planner.is_printed(cell, current, printed),
      tape: taping.joins(layout, map.cells, cell).map(join_view),
    }),
  }
}

fn join_view(join: Join) -> JoinView {
  JoinView {
    edge: join.edge,
    over_row: join.neighbor.row,
    over_column: join.neighbor.column,
    overlap: Millimeters.units(join.overlap),
  }
}
