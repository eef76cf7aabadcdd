// The day's timetable, in seconds since sunrise.

pub const setting_out: F32 = 2
pub const turning_home: F32 = 53

// An animal that hasn't found water by now goes home without it.
pub const last_drink: F32 = 76
pub const sunset: F32 = 100

// An animal that isn't home by now sleeps where it is.
pub const last_step: F32 = 114
pub const length: F32 = 120
