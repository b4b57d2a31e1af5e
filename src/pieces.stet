// The routes for a pattern's pieces, each of which has an outline for every size that it comes in.
import error
import json { Json }
import server/http { Request, Response, SignedIn, WithSlashes }
import server/verbs { Verbs }
import ./access
import ./geometry { Outline, Point }
import ./layout { Layout, Millimeters }
import ./state { database, Piece, PieceKey, PieceName, SizeName, State }

const max_sizes = 40

pub fn add_routes(edit router: http.Router<Text>) {
  router.with(http.Options { max_body: 4 << 20 }, group => {
    group.write("PUT /patterns/:id/pieces/:name*", put)
    group.write("PUT /patterns/:id/draft/pieces/:name*", stage)
  })

  router.read("GET /patterns/:id/pieces/:name*", show)
  router.write("DELETE /patterns/:id/pieces/:name*", delete)
  router.read("GET /patterns/:id/draft/pieces/:name*", show_as_drafted)
  router.write("DELETE /patterns/:id/draft/pieces/:name*", stage_removal)
}

type Distance = Millimeters where 0 <= it <= 200_000

// An Outline, as clients send and see it.
type Corners = List<(Distance, Distance)> where 3 <= it.size <= geometry.max_corners

data Drawing is Json { outlines: Map<SizeName, Corners> }

fn outline_of(corners: Corners) -> Outline {
  corners.map(((x, y)) => Point { x: x.units, y: y.units })
}

fn corners_of(outline: Outline) -> Corners {
  outline.map(
    corner => (Distance(Millimeters.units(corner.x)), Distance(Millimeters.units(corner.y)))
  )
}

// Fails unless the name and the number of sizes are allowed.
fn Drawing.to_piece(self, name: Str) -> Piece {
  _ = error.check_field("name", PieceName.of(name), "must have 1 to 60 characters, and no colon")
  error.check(1 <= @outlines.size <= max_sizes, "a piece must have 1 to {max_sizes} sizes")
  Piece { outlines: Map.of_pairs(@outlines.map((size, corners) => (size, outline_of(corners)))) }
}

fn Drawing.of_piece(piece: Piece) -> Drawing {
  Drawing {
    outlines: Map.of_pairs(piece.outlines.map((size, outline) => (size, corners_of(outline)))),
  }
}

fn check_on_grid(piece: Piece, layout: Layout) {
  claim succeeds == piece.is_on(layout)

  for size, outline in piece.outlines {
    if not layout.holds(outline) {
      refusal = error.bad_request("this size's outline goes past the last sheet", code: "off_grid")
      fail error.with_field(refusal, size)
    }
  }
}

fn put(
  caller: SignedIn<Text>,
  request: Request,
  id: Str,
  name: WithSlashes,
  drawing: Drawing,
) -> Response {
  receive(caller, request, id, name.text, drawing, (state, key, piece) => {
    state.pieces.put(key, piece)
  })
}

fn stage(
  caller: SignedIn<Text>,
  request: Request,
  id: Str,
  name: WithSlashes,
  drawing: Drawing,
) -> Response {
  receive(caller, request, id, name.text, drawing, (state, key, piece) => {
    state.stage_piece(key, :drawn(piece))
  })
}

// Checks a drawing, and gives `keep` its row's key and the piece.
inline fn receive(
  caller: SignedIn<Text>,
  request: Request,
  id: Str,
  name: Str,
  drawing: Drawing,
  keep: pure fn(edit State, PieceKey, Piece),
) -> Response {
  piece = drawing.to_piece(name)
  database.write(request, caller, (state, tx) => {
    check_on_grid(piece, access.pattern_to_change(state, tx, id).layout)
    keep(edit state, (tx.user_id, id, name), piece)
    http.empty(204)
  })
}

fn show(caller: SignedIn<Text>, request: Request, id: Str, name: WithSlashes) -> Drawing {
  database.read(request, state => {
    pattern = access.pattern_to_use(state, caller.id, id)
    Drawing.of_piece(error.found(state.pieces.get((pattern.designer, id, name.text))))
  })
}

fn delete(caller: SignedIn<Text>, request: Request, id: Str, name: WithSlashes) -> Response {
  database.write(request, caller, (state, tx) => {
    _ = access.pattern_to_change(state, tx, id)
    if not state.pieces.has((tx.user_id, id, name.text)) { fail error.not_found() }
    state.pieces.remove((tx.user_id, id, name.text))
    http.empty(204)
  })
}

fn show_as_drafted(
  caller: SignedIn<Text>,
  request: Request,
  id: Str,
  name: WithSlashes,
) -> Drawing {
  database.read(request, state => {
    draft = access.draft_for_caller(state, caller, id)
    Drawing.of_piece(error.found(draft.piece(state, name.text)))
  })
}

fn stage_removal(caller: SignedIn<Text>, request: Request, id: Str, name: WithSlashes) -> Response {
  database.write(request, caller, (state, tx) => {
    draft = access.draft_for_writer(state, tx, id)
    key = (tx.user_id, id, name.text)
    if state.pieces.has(key) {
      state.stage_piece(key, :removed)
    } else {
      if not draft.has_piece(state, name.text) { fail error.not_found() }
      state.draft_pieces.remove(key)
    }

    http.empty(204)
  })
}
