import shading { vec2 }
import ../life/day

pub fn days_of(diary: Diary) -> List<Int> { diary.pages.map(page => page.days) }

// It stops within a second of that day's sunrise.
pub fn pass_until(edit diary: Diary, wanted: Int, frame: F32 = 1) {
  while diary.present.days < wanted { diary.pass(frame) }
}

test "the diary keeps the opening, and the latest 30 sunrises" {
  set_time_limit(8m)
  var diary = Diary.of_new_mountain(3)
  pass_until(edit diary, 9)
  expect days_of(diary) == [1, 2, 3, 4, 5, 6, 7, 8, 9]
  expect diary.pages[0].yesterday is none
  expect diary.pages[1..].all(page => page.time == 0 and page.yesterday is not none)

  pass_until(edit diary, 40)
  expect days_of(diary) == [1] + List.filled_by(30, k => 11 + k)
  has_the_opening = diary.pages[0].ground == Diary.of_new_mountain(3).present.ground
  expect has_the_opening
}

test "no sunrise is missed, however much time passes at once" {
  set_time_limit(120s)
  var diary = Diary.of_new_mountain(3)
  diary.pass(day.length * 2)
  expect days_of(diary) == [1, 2, 3]
}

test "a ridge that's raised just after sunrise is on the next day's page, and not on that day's" {
  set_time_limit(120s)
  var diary = Diary.of_new_mountain(3)
  pass_until(edit diary, 3, frame: 0.04)
  for x in 0..=128 { diary.sculpt(:raise, vec2(F32(x), 36), 1.2) }
  pass_until(edit diary, 4)
  untouched = diary.pages[0].ground.soil.supply
  expect diary.pages.map(page => page.ground.soil.supply > untouched) == [false, false, false, true]
  expect diary.pages.map(page => page.yesterday?.is_changed) == [none, false, false, true]
}
