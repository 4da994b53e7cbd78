// The vector that the search works in. Each lane is one axle's brakes in one condition. If there
// are too few of those to fill the last row, its spare lanes repeat the last one, so they never
// change a least, a greatest, an "any" or an "all".

pub const lanes = 16

pub type Lane = Int where 0 <= it < lanes
pub type Row = [F32; lanes]

pub fn rows_for(brakes: Size) -> Size { brakes.ceil_div(lanes) }

// Says which of the brakes is in this lane.
pub fn brake_at(row: Size, lane: Size, brakes: Size) -> Int { min(row * lanes + lane, brakes - 1) }

pub inline fn row_of(value: F32) -> Row { [value; lanes] }

// No heat is ever NaN, so these can be single instructions, which `min` and `max` can't.
pub inline fn lesser(a: F32, b: F32) -> F32 {
  if a < b { a } else { b }
}

pub inline fn greater(a: F32, b: F32) -> F32 {
  if a > b { a } else { b }
}

pub inline fn lesser_row(a: Row, b: Row) -> Row {
  claim every k in 0..lanes { identical(result[k], lesser(a[k], b[k])) }

  var row = row_of(0.0)
  for k in 0..lanes { row[k] = lesser(a[k], b[k]) }
  row
}

pub inline fn greater_row(a: Row, b: Row) -> Row {
  claim every k in 0..lanes { identical(result[k], greater(a[k], b[k])) }

  var row = row_of(0.0)
  for k in 0..lanes { row[k] = greater(a[k], b[k]) }
  row
}

pub inline fn greatest(row: Row) -> F32 {
  var eight = [F32(0); 8], four = [F32(0); 4]
  for k in 0..8 { eight[k] = greater(row[k], row[k + 8]) }
  for k in 0..4 { four[k] = greater(eight[k], eight[k + 4]) }
  greater(greater(four[0], four[2]), greater(four[1], four[3]))
}

// A mask that has a bit for every lane.
pub const all_lanes: u16 = 0xffff

pub inline fn lanes_below(row: Row, bars: Row) -> u16 {
  claim (result == all_lanes) == every k in 0..lanes { row[k] < bars[k] }
  claim (result != 0) == any k in 0..lanes { row[k] < bars[k] }

  var mask: u16 = 0
  for k in 0..lanes {
    mask |= if row[k] < bars[k] { u16(1) << k } else { 0 }
  }

  mask
}

// A row of the item with this number, in a list that has `rows` rows for each item.
pub spec fn row_in(list: [Row], number: Int, rows: Int, row: Int) -> Row {
  list.get(number * rows + row) else row_of(0.0)
}

// Each lane is within its bounds, unless it's NaN.
pub spec fn is_between(row: Row, low: Row, high: Row) -> Bool {
  every k in 0..lanes { row[k].is_nan() or low[k] <= row[k] <= high[k] }
}

pub spec fn has_no_nan(row: Row) -> Bool {
  every k in 0..lanes { not row[k].is_nan() }
}

// The first bounds take in the second.
pub spec fn takes_in(low: Row, high: Row, other_low: Row, other_high: Row) -> Bool {
  every k in 0..lanes { low[k] <= other_low[k] and high[k] >= other_high[k] }
}
