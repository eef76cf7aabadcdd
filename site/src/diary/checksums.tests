// Mountains come out the same to the byte, from one version of the program to the next.
import ../rules/grid { Place }
import ../testing/saves { fingerprint, save_of }
import ../testing/scenes { call_the_bachelor, first_mountain, mother_id, pass_to_day }
import ./diary { Diary }
import ./save_file

test "a mountain always opens the same" {
  saves = [0, 3, 999].map(seed => fingerprint(save_of(Diary.of_new_mountain(u16(seed)))))
  expect saves == [(381_288, 3_125_752_738), (381_284, 1_670_454_336), (381_276, 1_024_643_805)]
}

test "the first mountain's first eight days always come out the same" {
  set_time_limit(120s)
  var diary = Diary.of_new_mountain(3)
  pass_to_day(edit diary, 9)
  for (day, mothers, bachelors) in [(1, 568, 463), (8, 471, 387)] {
    figures = diary.pages[day].yesterday else panic("it's a sunrise")
    expect (figures.mothers.energy, figures.bachelors.energy) == (mothers, bachelors)
  }

  expect fingerprint(save_file.record(diary.pages[8].value)) == (210_597, 1_245_047_612)
}

test "two calls, and the day after them, always come out the same" {
  set_time_limit(120s)
  var diary = first_mountain(46)
  call_the_bachelor(edit diary, Place { x: 90_000, y: 20_000 })
  diary.call(mother_id, Place { x: 33_000, y: 69_000 })
  diary.pass(10)
  expect fingerprint(save_of(diary)) == (381_805, 423_243_781)
  diary.pass(120)
  expect fingerprint(save_of(diary)) == (580_654, 1_929_929_343)
}
