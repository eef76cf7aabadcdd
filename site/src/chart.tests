import test_tabs { css }
import ./life/figures { Figures, Toll }
import ./testing/page { click_and_wait, open_page }
import ./testing/saves { save_of }
import ./testing/scenes { three_pages }

fn sunrise(day: Int, mothers: Int, bachelors: Int) -> Entry {
  toll = Toll { route: none, energy: mothers, thirsty: 0, benighted: 0 }
  Entry {
    day,
    figures: Figures {
      mothers: toll,
      bachelors: Toll { ..toll, energy: bachelors },
      is_changed: false,
    },
  }
}

test "a day is drawn above its page, and higher the more that it cost" {
  entries = [Entry { day: 1, figures: none }, sunrise(11, 550, 400), sunrise(12, 650, 350)]
  expect range_of(entries) == (300, 700) and range_of(entries[..1]) is none
  places = Kind.all.map(kind => dots_of(entries, kind, 300, 700).map(dot => (dot.x, dot.y)))
  expect places == [[(50.0, 37.5), (100.0, 12.5)], [(50.0, 75.0), (100.0, 87.5)]]
}

test "the chart has each day, and marks the one with a gully" with test_tabs {
  set_time_limit(8m)
  var diary = three_pages(3)
  diary.pass(240)
  tab = open_page(saved: save_of(diary), has_gpu: false)
  click_and_wait(tab, "Diary")
  expect tab.count(css(".mothers circle")) == 4 and tab.count(css(".bachelors circle")) == 4
  expect tab.attribute(css(".chart .changed"), "x1") == "75%"
  for (heading, place) in [("Day 4", "100%"), ("Day 3, when you changed the mountain", "75%")] {
    expect tab.texts(css(".figures p"))[0] == heading
    expect tab.attribute(css(".chart .shown"), "x1") == place
    tab.tap("Earlier page")
  }
}
