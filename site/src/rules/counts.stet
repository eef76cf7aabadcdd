// Whether a total that's read from a save could have been counted up, and has room to go on. It
// would take thousands of years of play to reach this bound.
pub fn is_count(total: Int) -> Bool { 0 <= total < 1 << 52 }
