// The grid of cells that the sea is cut into, and the directions in which light crosses it.
// x runs to the right, and y runs down from the surface.

pub const columns = 176
pub const rows = 64
pub const cell_count = columns * rows

pub type Column = Int where 0 <= it < columns
pub type Row = Int where 0 <= it < rows
pub type Step = Int where -1 <= it <= 1

// A packet moves by `dy` at every tick, but by `dx` only from one row in every `period`. That
// gives slopes between straight down and the diagonal, without a packet ever skipping a cell. Most
// of the directions point down, as most of the light in the sea does.
pub table Direction | dx: Step | dy: Step | period: u8 {
  down_left         | -1       | 1        | 1
  slant_left        | -1       | 1        | 3
  steep_left        | -1       | 1        | 7
  down              | 0        | 1        | 1
  steep_right       | 1        | 1        | 7
  slant_right       | 1        | 1        | 3
  down_right        | 1        | 1        | 1
  right             | 1        | 0        | 1
  up_right          | 1        | -1       | 1
  up                | 0        | -1       | 1
  up_left           | -1       | -1       | 1
  left              | -1       | 0        | 1
}

pub const direction_count = 12

// A slot holds the packets that are in one cell and are going in one direction.
pub const slot_count = cell_count * direction_count

pub inline fn cell_at(x: Column, y: Row) -> Int { y * columns + x }

pub inline fn slot_at(x: Column, y: Row, direction: Direction) -> Int {
  cell_at(x, y) * direction_count + Int(direction)
}

// The cell that a packet goes to next, or none if it goes off the edge.
pub inline fn neighbor(x: Column, y: Row, direction: Direction) -> (Column, Row)? {
  // A packet always moves, and only to a cell that touches its own.
  claim if result is some((next_x, next_y)) { max((next_x - x).abs(), (next_y - y).abs()) == 1 }

  // It can only leave the sea from a cell at the edge.
  claim if result is none { x == 0 or x == columns - 1 or y == 0 or y == rows - 1 }

  across = if y % direction.period == direction.period / 2 { direction.dx } else { 0 }
  (try Column.of(x + across), try Row.of(y + direction.dy))
}

// A slot, as the claims name it.
pub data Slot { x: Column, y: Row, direction: Direction }

pub spec fn Slot.index(self) -> Int { slot_at(@x, @y, @direction) }

// The cell that its packets have just come from, or none if that would be outside the sea.
pub spec fn Slot.origin(self) -> (Column, Row)? {
  opaque

  from_y = try Row.of(@y - @direction.dy)
  is_sidestep = from_y % @direction.period == @direction.period / 2
  (try Column.of(if is_sidestep { @x - @direction.dx } else { @x }), from_y)
}

// Only one cell sends packets to a slot, and it's the one whose `neighbor` that slot is in.
pub proof fn origin_undoes_neighbor(x: Column, y: Row, to: Slot) {
  claim (to.origin() == some((x, y))) == (neighbor(x, y, to.direction) == some((to.x, to.y)))
}

// The column or the row that a place is in. Past an edge, it's the nearest one inside.
pub inline fn column_at(x: F32) -> Column { x.to_int_clamped(0, columns - 1) }

pub inline fn row_at(y: F32) -> Row { y.to_int_clamped(0, rows - 1) }
