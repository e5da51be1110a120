// A number for each SIMD lane. A row is one vector, and a block has enough rows that the processor
// always has work while it waits for the result of one.
pub const row_size = 16
pub const row_count = 8
pub const lane_count = row_size * row_count

pub type RowIndex = Int where 0 <= it < row_count

pub type Row = [F32; row_size]
pub type WideRow = [F64; row_size]
pub type Block = [Row; row_count]

// A mask with a bit for each lane of a row.
pub const every_lane: u16 = 0xffff

pub const zero_row: Row = [0.0; row_size]
pub const zero_wide_row: WideRow = [0.0; row_size]
pub const zero_block: Block = [zero_row; row_count]

pub inline fn row_of(value: fn(Int) -> F32) -> Row {
  var row = zero_row
  for k in 0..row_size { row[k] = value(k) }
  row
}

pub inline fn wide_row_of(value: fn(Int) -> F64) -> WideRow {
  var row = zero_wide_row
  for k in 0..row_size { row[k] = value(k) }
  row
}
