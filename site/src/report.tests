// The field notes.
import test_tabs { wait }
import ./testing/page { field_notes, open_page, twin }

test "the mothers' line gives the mothers' routes" {
  var pasture = Pasture(1)
  pasture.advance(day.last_drink)
  report = Report(pasture)
  expect report.mothers.cut(' ').0.to_int() is some(105..=160)
  expect report.bachelors.cut(' ').0.to_int() is some(60..=95)
}

test "nobody has drunk yet as the second day dawns" {
  var pasture = Pasture(1)
  pasture.advance(day.length + 1)
  report = Report(pasture)
  expect (report.clock, report.drinkers) == ("Day 2, morning", "0 of 28 have drunk")
}

test "at every moment, the notes count those who have been seen drinking since sunrise" {
  set_time_limit(120s)
  var pasture = Pasture(each(1, 2)), seen = Map<(Int, Int), Int>(), today = 1
  while today < 3 {
    pasture.advance(1.0 / 32)
    if pasture.days != today {
      expect seen.size == 20
      (seen, today) = (Map(), pasture.days)
    }

    for k, herd in pasture.herds {
      for rank, member in herd.members {
        if member.activity == :drinking {
          seen[(k, rank)] = if herd.kind == :nursery { 2 } else { 1 }
        }
      }
    }

    expect Report(pasture).drinkers == "{seen.values().sum()} of 28 have drunk"
  }
}

test "the field notes follow the first day" with test_tabs {
  set_time_limit(8m)
  tab = open_page()
  liters = twin().diary.present.ground.soil_cut / 4
  expect field_notes(tab) == [
    "Day 1, morning",
    "Mothers: finding a way down",
    "Bachelors: finding a way down",
    "0 of 28 have drunk",
    "{liters.with_commas()} liters of soil kicked downhill",
  ]

  wait(42s)
  expected = Report(twin(after: 42s).diary.present)
  expect field_notes(tab)[..4] == [
    "Day 1, afternoon",
    "Mothers: {expected.mothers}",
    "Bachelors: {expected.bachelors}",
    "28 of 28 have drunk",
  ]
}
