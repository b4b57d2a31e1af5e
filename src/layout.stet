// How a pattern's drawing is tiled over sheets. Lengths are whole hundredths of a millimeter, so
// that all of the geometry is exact.

pub const max_sheets = 1_000

// A length as clients write it. Its `units` are the hundredths that the rest of the code uses.
pub type Millimeters = Decimal(2)

// A row or a column, counted from 1 at the top left.
pub type Position = Int where 1 <= it <= 100

// Up to 2 m, which is more than an A0 sheet.
pub type Length = Int where 0 <= it <= 200_000

// One direction of the grid: `count` sheets, each of which shows `length` of the drawing and shares
// the last `overlap` of that with the next.
pub data Axis { count: Position, length: Length, overlap: Length } where overlap < length

pub data Layout { across: Axis, down: Axis } where across.count * down.count <= max_sheets
