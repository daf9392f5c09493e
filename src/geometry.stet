// Sizes and places, counted in dots from the top left.

// The largest width or height of a picture, as in the Netpbm tools.
pub const max_side = 2_147_483_647

pub type Side = Int where 1 <= it <= max_side
