// How much a member may store. The quotas of files are in src/sheets.stet.
part of state

// Each member's quotas.
const max_patterns = 1_000
const max_outlines = 50_000
const max_total_corners = 5_000_000
const max_printed_patterns = 2_000

// These keep a pattern and its draft small enough to publish or delete in one change.
pub const max_pieces_per_pattern = 1_000
const max_pieces_per_draft = 1_000

pub const too_many_pieces: Literal = "The pattern has too many pieces."

// What each designer's pieces count toward the quotas.
pub data PieceTotals { outlines: store.Index<Text>, corners: store.Index<Text> }

pub PieceTotals is store.Indexes<PieceKey, Piece> {
  fn add_keys(edit self, key: PieceKey, piece: Piece) {
    (designer, _, _) = key
    @outlines.add_amount(designer, piece.outlines.size)
    @corners.add_amount(designer, piece.corner_count())
  }
}

pub PieceTotals is store.Indexes<PieceKey, Private<StagedPiece>> {
  fn add_keys(edit self, key: PieceKey, staged: Private<StagedPiece>) {
    (designer, _, _) = key
    :drawn(piece) = staged.read_for_index(@outlines).change else return
    @outlines.add_amount(designer, piece.outlines.size)
    @corners.add_amount(designer, piece.corner_count())
  }
}

// These rules have messages, so a request that breaks one gets 409.
fn State.guard_quotas(self, before: State, edit tx: Tx) {
  patterns_fit = @patterns.count_by(it => it.designer, tx.user_id) <= max_patterns
  tx.guard_rule("the quota of patterns", patterns_fit, message: "You have too many patterns.")

  pieces_fit = @pieces.all_changes(before.pieces, ((designer, id, _), earlier, _) => {
    earlier is not none or @pieces.count_under((designer, id)) <= max_pieces_per_pattern
  })

  tx.guard_rule("the quota of pieces", pieces_fit, message: too_many_pieces)

  drafts_fit = @draft_pieces.all_changes(before.draft_pieces, ((designer, id, _), earlier, _) => {
    earlier is not none or @draft_pieces.count_under((designer, id)) <= max_pieces_per_draft
  })

  tx.guard_rule(
    "the quota of staged pieces",
    drafts_fit,
    message: "The draft changes too many pieces.",
  )

  outlines = @pieces.sum_by(it => it.outlines, tx.user_id)
    + @draft_pieces.sum_by(it => it.outlines, tx.user_id)
  corners = @pieces.sum_by(it => it.corners, tx.user_id)
    + @draft_pieces.sum_by(it => it.corners, tx.user_id)
  outlines_fit = outlines <= max_outlines and corners <= max_total_corners
  tx.guard_rule("the quota of outlines", outlines_fit, message: "Your outlines take too much room.")

  printouts_fit = @printed.count_under(tx.user_id) <= max_printed_patterns
  tx.guard_rule(
    "the quota of printed patterns",
    printouts_fit,
    message: "You have printed sheets of too many patterns. Forget some first.",
  )
}
