// A number for each SIMD lane. A row is one vector, and a block has enough rows that the processor
// always has work while it waits for the result of one.
import ./outcome { Split }

pub const row_size = 16
pub const row_count = 8
pub const lane_count = row_size * row_count

pub type RowIndex = Int where 0 <= it < row_count
pub type LaneIndex = Int where 0 <= it < row_size  // within a row

pub type Row = [F32; row_size]
pub type WideRow = [F64; row_size]
pub type Block = [Row; row_count]

// A mask with a bit for each lane of a row.
pub const every_lane: u16 = 0xffff

pub const zero_row: Row = [0.0; row_size]
pub const zero_wide_row: WideRow = [0.0; row_size]
pub const zero_block: Block = [zero_row; row_count]

pub inline fn row_of(value: fn(Int) -> F32) -> Row {
  claim every k in 0..row_size { identical(result[k], value(k)) }

  var row = zero_row
  for k in 0..row_size { row[k] = value(k) }
  row
}

pub inline fn wide_row_of(value: fn(Int) -> F64) -> WideRow {
  claim every k in 0..row_size { identical(result[k], value(k)) }

  var row = zero_wide_row
  for k in 0..row_size { row[k] = value(k) }
  row
}

// What one lane holds in each of some blocks.
pub spec fn lane_of(blocks: [Block], r: RowIndex, k: LaneIndex) -> [F32] {
  claim result.size == blocks.size

  blocks.map(block => block[r][k])
}

pub spec fn every_lane_has(holds: fn(RowIndex, LaneIndex) -> Bool) -> Bool {
  every r in 0..row_count {
    every k in 0..row_size { holds(r, k) }
  }
}

pub spec fn splits_of(product: [Block], rejects: [Block], r: RowIndex, k: LaneIndex) -> [Split] {
  require rejects.size == product.size
  claim result.size == product.size

  range_list(0, product.size)
    .map(i => Split { product: product[i][r][k], rejects: rejects[i][r][k] })
}
