// The bounds that keep exact arithmetic within 64 bits.

// A number of orbits, days, planes, tracks or satellites. The limit lets any two be multiplied.
pub const max_count = 1_000_000_000
pub type Count = Int where 1 <= it <= max_count

// The request needs numbers that exact arithmetic in 64 bits can't hold.
pub data TooLarge {}
