// The field notes.
import shading { vec2 }
import test_tabs { css, wait }
import ./diary/diary { Diary }
import ./life/pasture { VicunaId }
import ./testing/page { click_and_wait, field_notes, open_page, twin }
import ./testing/saves { save_of }
import ./testing/scenes { pass_to_day, tick }

test "the mothers' line gives the mothers' routes" {
  var pasture = Pasture(1)
  _ = pasture.pass(day.last_drink)
  report = Report(pasture)
  expect report.mothers.cut(' ').0.to_int() is some(105..=160)
  expect report.bachelors.cut(' ').0.to_int() is some(60..=95)
}

test "nobody has drunk yet as the second day dawns" {
  var pasture = Pasture(1)
  _ = pasture.pass(day.length + 1)
  report = Report(pasture)
  expect (report.clock, report.drinkers) == ("Day 2, morning", "0 of 28 have drunk")
}

test "at every moment, the notes count those who have been seen drinking since sunrise" {
  set_time_limit(120s)
  var pasture = Pasture(each(1, 2)), seen = Map<VicunaId, Int>(), today = 1
  while today < 3 {
    tick(edit pasture)
    if pasture.days != today {
      expect seen.size == 20
      (seen, today) = (Map(), pasture.days)
    }

    for id in pasture.ids() {
      if pasture.vicuna(id).activity == :drinking {
        seen[id] = if pasture.herds[id.herd].kind == :nursery { 2 } else { 1 }
      }
    }

    expect Report(pasture).drinkers == "{seen.values().sum()} of 28 have drunk"
  }
}

test "the field notes follow the first day" with test_tabs {
  set_time_limit(8m)
  tab = open_page()
  liters = twin().diary.present.ground.soil_cut / 4
  expect field_notes(tab) == [
    "Day 1, morning",
    "Mothers: finding a way down",
    "Bachelors: finding a way down",
    "0 of 28 have drunk",
    "{liters.with_commas()} liters of soil kicked downhill",
  ]

  wait(42s)
  expected = Report(twin(after: 42s).diary.present)
  expect field_notes(tab)[..4] == [
    "Day 1, afternoon",
    "Mothers: {expected.mothers}",
    "Bachelors: {expected.bachelors}",
    "28 of 28 have drunk",
  ]
}

test "the notes give each animal's latest route, and the diary only those of its own day"
    with test_tabs {
  set_time_limit(8m)
  var diary = Diary.of_new_mountain(3)
  pass_to_day(edit diary, 2, frame: 0.04)
  for x in 0..=128 by 2 { diary.sculpt(:lower, vec2(F32(x), 24), 5) }
  for _ in 0..4 {
    for x in 0..=128 { diary.sculpt(:raise, vec2(F32(x), 36), 0.3) }
  }

  pass_to_day(edit diary, 3, frame: 0.04)
  tab = open_page(saved: save_of(diary), keys: ["p"])
  expect field_notes(tab)[1..3]
    == ["Mothers: 116 m at 20%, 6 hairpins", "Bachelors: 137 m at 24%, 6 hairpins"]

  click_and_wait(tab, "Diary")
  expect tab.texts(css(".figures .mothers")) == [
    "Mothers: none reached water Spent the energy of walking 815 m on the level 16 thirsty · 10 never got home",
  ]
  bachelors = tab.texts(css(".figures .bachelors")).join("")
  expect bachelors.starts_with("Bachelors: 221 m at 20%, 9 hairpins Spent")
}
