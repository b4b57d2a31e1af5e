// How a draft remembers a piece that it would replace, without keeping a copy of it.
part of state

// A hash of the outlines, whatever the order of their sizes. Drafts save it, so it mustn't change.
pub fn Piece.fingerprint(self) -> [u8; 32] {
  var bytes = List<u8>()
  for size in @outlines.keys().sorted() {
    outline = @outlines[size]
    bytes.put_be32(u32(size.size))
    bytes.extend(size)
    bytes.put_be32(u32(outline.size))
    for corner in outline {
      bytes.put_be32(u32(corner.x))
      bytes.put_be32(u32(corner.y))
    }
  }

  sha256.sha256(bytes)
}

pub fn State.see_piece(self, key: PieceKey) -> SeenPiece {
  @pieces.read(key, piece => SeenPiece.fingerprint(piece.fingerprint())) else :absent
}
