// The day's timetable, in seconds since sunrise.

pub const setting_out: F32 = 2
pub const turning_home: F32 = 53

// An animal that hasn't found water by now goes home without it.
pub const last_drink: F32 = 76
pub const sunset: F32 = 100

// An animal that isn't home by now sleeps where it is.
pub const last_step: F32 = 114
pub const length: F32 = 120

pub fn part_of_day(time: F32) -> Str {
  if time < turning_home { return "morning" }
  if time < last_drink { return "afternoon" }
  if time < sunset { "evening" } else { "night" }
}

expect [0, 60, 80, 110].map(time => part_of_day(F32(time)))
  == ["morning", "afternoon", "evening", "night"]
