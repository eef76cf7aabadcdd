import shading { vec2 }
import ../life/day
import ../testing/scenes {
  are_the_same, bachelor, bachelor_id, call_the_bachelor, far_spot, first_mountain, near_spot,
  pass_to_day,
}

fn days_of(diary: Diary) -> List<Int> { diary.pages.map(page => page.days) }

test "the diary keeps the opening, and the latest 30 sunrises" {
  set_time_limit(8m)
  var diary = Diary.of_new_mountain(3)
  pass_to_day(edit diary, 9)
  expect days_of(diary) == [1, 2, 3, 4, 5, 6, 7, 8, 9]
  expect diary.pages[0].yesterday is none
  expect diary.pages[1..].all(page => page.time == 0 and page.yesterday is not none)

  pass_to_day(edit diary, 40)
  expect days_of(diary) == [1] + List.filled_by(30, k => 11 + k)
  has_the_opening = diary.pages[0].ground == Diary.of_new_mountain(3).present.ground
  expect has_the_opening
}

test "no sunrise is missed, however much time passes at once" {
  set_time_limit(120s)
  var diary = Diary.of_new_mountain(3)
  diary.pass(day.length * 2)
  expect days_of(diary) == [1, 2, 3]
}

test "a ridge that's raised just after sunrise is on the next day's page, and not on that day's" {
  set_time_limit(120s)
  var diary = Diary.of_new_mountain(3)
  pass_to_day(edit diary, 3, frame: 0.04)
  for x in 0..=128 { diary.sculpt(:raise, vec2(F32(x), 36), 1.2) }
  pass_to_day(edit diary, 4)
  untouched = diary.pages[0].ground.soil.supply
  expect diary.pages.map(page => page.ground.soil.supply > untouched) == [false, false, false, true]
  expect diary.pages.map(page => page.yesterday?.is_changed) == [none, false, false, true]
}

fn raise_hill(edit diary: Diary, at: Vec2) {
  for _ in 0..3 { diary.sculpt(:raise, at, 1) }
  diary.end_change()
}

test "after carrying on from day 2, day 4's page comes out just as it did, even at another pace" {
  set_time_limit(120s)
  var diary = Diary.of_new_mountain(3)
  pass_to_day(edit diary, 4, frame: 1.6)
  dropped = diary.pages[3]
  raise_hill(edit diary, vec2(50, 30))

  diary.carry_on(1)
  expect days_of(diary) == [1, 2] and diary.undos.is_empty()
  expect are_the_same(diary.present, diary.pages[1].value)
  pass_to_day(edit diary, 4, frame: each(1.6, 0.0167))
  expect are_the_same(diary.pages[3].value, dropped.value)
}

test "a change can be undone after carrying on from a later page, but not from an earlier one" {
  set_time_limit(120s)
  var diary = Diary.of_new_mountain(3)
  raise_hill(edit diary, vec2(50, 30))
  pass_to_day(edit diary, 2, frame: 0.04)
  raise_hill(edit diary, vec2(80, 30))
  diary.carry_on(1)
  expect diary.undos.map(before => before.days) == [1]
  diary.carry_on(0)
  expect diary.undos.is_empty() and days_of(diary) == [1]
}

test "Undo takes back a spring's drag and then a hill, with all that has happened since" {
  var diary = Diary.of_new_mountain(3)
  diary.pass(5)
  before_the_hill = copy diary.present
  raise_hill(edit diary, vec2(50, 30))
  diary.pass(5.01)
  before_the_drag = copy diary.present
  for y in [55_000, 50_000] {
    diary.move_spring(1, Place { x: 60_000, y })
    diary.pass(1)
  }

  diary.end_change()
  diary.pass(5)
  for expected in [before_the_drag, before_the_hill, before_the_hill] {
    expect not diary.undo_drops_a_page()
    diary.undo()
    expect are_the_same(diary.present, expected)
  }
}

test "undoing day 2's stroke on day 4 drops the sunrises of days 3 and 4, and day 2's mark" {
  set_time_limit(120s)
  var diary = Diary.of_new_mountain(3)
  pass_to_day(edit diary, 2)
  raise_hill(edit diary, vec2(50, 30))
  pass_to_day(edit diary, 4)
  expect diary.undo_drops_a_page()
  diary.undo()
  expect days_of(diary) == [1, 2]
  pass_to_day(edit diary, 3)
  expect diary.pages[2].yesterday?.is_changed == false
}

test "Undo goes ten deep" {
  var diary = Diary.of_new_mountain(3), supplies = List<Int>()
  for k in 0..12 {
    supplies.push(diary.present.ground.soil.supply)
    raise_hill(edit diary, vec2(F32(k) * 10, 30))
  }

  for k in reverse 0..12 {
    diary.undo()
    expect diary.present.ground.soil.supply == supplies[max(k, 2)]
  }
}

test "Undo takes back a call that replaced another, and then that one and the day's mark" {
  var diary = first_mountain(46)
  for spot in [near_spot, far_spot] { call_the_bachelor(edit diary, spot) }
  expect diary.present.called_spots() == [far_spot]
  diary.undo()
  expect diary.present.called_spots() == [near_spot] and diary.present.changed_on == 1
  diary.undo()
  expect diary.present.called_spots().is_empty()
  pass_to_day(edit diary, 2)
  expect diary.pages[1].yesterday?.is_changed == false
}

test "a call takes the same steps at 1× as at 16×, and after going back to the middle of it" {
  set_time_limit(120s)

  // The second is up the face, where he has to zigzag.
  spot = each(far_spot, Place { x: 90_000, y: 20_000 })
  var slow = first_mountain(46)
  call_the_bachelor(edit slow, spot)
  var fast = copy slow
  pass_to_day(edit slow, 2, frame: 1.0 / 60)

  fast.pass(5)
  call_the_bachelor(edit fast, near_spot)
  fast.pass(3)
  fast.undo()
  expect bachelor(fast.present).call is not none
  pass_to_day(edit fast, 2, frame: 16.0 / 60)
  expect are_the_same(fast.pages[1].value, slow.pages[1].value)
  expect slow.pages[1].yesterday?.is_changed == true
}

test "calling an animal that's asleep leaves nothing to undo or to save" {
  var diary = Diary.of_new_mountain(3)
  diary.pass(96)
  diary.call(bachelor_id, near_spot)
  expect diary.undos.is_empty() and diary.edits == 0
}
