// The vector that the search works in. Each lane is one axle's brakes in one condition. If there
// are too few of those to fill the last row, its spare lanes repeat the last one, so they never
// change a least, a greatest, an "any" or an "all".

pub const lanes = 16

pub type Lane = Int where 0 <= it < lanes
pub type Row = [F32; lanes]

pub fn rows_for(brakes: Size) -> Size { brakes.ceil_div(lanes) }

// Says which of the brakes is in this lane.
pub fn brake_at(row: Size, lane: Size, brakes: Size) -> Int { min(row * lanes + lane, brakes - 1) }
