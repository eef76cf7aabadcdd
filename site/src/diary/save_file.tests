import ../life/restoring { Fault, forged }
import ../life/vicuna { bytes_before_calls }
import ../testing/saves { fingerprint, save_of }
import ../testing/scenes {
  are_the_same, bachelor, call_the_bachelor, far_spot, first_mountain, three_pages, with_a_ridge,
}

// Its checksums are right, but its present breaks a rule.
pub fn forged_save(diary: Diary, fault: Fault) -> List<u8> {
  whole = save_of(diary)
  whole[..whole.size - record(diary.present).size] + sealed(forged(diary.present, fault))
}

test "a save gives back the present and every page, and they go on as they would have" {
  set_time_limit(120s)
  var diary = three_pages(3)
  var restored = read(save_of(diary)) else panic("a good save was refused")
  for count in [3, 4] {
    expect restored.pages.size == count and restored.undos.is_empty()
    expect are_the_same(restored.present, diary.present)
    for k, page in diary.pages { expect are_the_same(restored.pages[k].value, page.value) }
    diary.pass(120)
    restored.pass(120)
  }
}

fn record_before_calls(world: Pasture) -> List<u8> {
  var body = bytes.encode(world)
  for herd in world.herds {
    body = body.replace(bytes.encode(herd.members), bytes_before_calls(herd.members))
  }

  sealed(body)
}

// The save that the page made of a diary before there were calls. Rebuilding it saves keeping
// 800 KB in the project.
pub fn save_before_calls(diary: Diary) -> List<u8> {
  header(diary)
    + diary.pages.flat_map(page => record_before_calls(page.value))
    + record_before_calls(diary.present)
}

test "with no calls the herds take the same steps as before, and a save from then still opens" {
  set_time_limit(120s)
  diary = with_a_ridge()
  saved = save_before_calls(diary)

  // These were measured at the last commit before calls.
  expect fingerprint(saved) == (828_093, 1_687_418_680)

  restored = read(saved) else panic("an old save was refused")
  expect restored.pages.size == 3 and are_the_same(restored.present, diary.present)
  for k, page in diary.pages { expect are_the_same(restored.pages[k].value, page.value) }
}

test "a call that's saved after five seconds ends ten seconds later, in the same place" {
  var diary = first_mountain(46)
  call_the_bachelor(edit diary, far_spot)
  diary.pass(5)
  var restored = read(save_of(diary)) else panic("a good save was refused")
  restored.pass(9.96)
  expect restored.present.called_spots() == [far_spot]
  restored.pass(0.04)
  expect restored.present.called_spots().is_empty()
  diary.pass(10)
  expect bachelor(restored.present).gait == bachelor(diary.present).gait
}

fn is_refused(saved: [u8]) -> Bool { read(saved) is none }

test "a save that's cut short, runs on, or has a byte changed is refused" {
  set_time_limit(120s)
  diary = three_pages(3)
  whole = save_of(diary)
  pages_end = whole.size - record(diary.present).size
  expect is_refused(whole + [0])
  for at in [
    0,
    1,
    3,
    4,
    7,
    8,
    11,
    12,
    5000,
    pages_end - 1,
    pages_end,
    pages_end + 9000,
    whole.size - 1,
  ] {
    var changed = copy whole
    changed[at] ^= 1
    expect (at, is_refused(whole[..at]), is_refused(changed)) == (at, true, true)
  }
}

test "a save is refused whole if its present or any page breaks a rule" {
  diary = Diary.of_new_mountain(3)
  fault = Fault.all[each(0..6)]
  expect is_refused(forged_save(diary, fault))
  expect is_refused(header(diary) + sealed(forged(diary.present, fault)) + record(diary.present))
}

test "a save is refused if its worlds are out of order" {
  set_time_limit(120s)
  diary = three_pages(3)
  records = diary.pages.map(page => record(page.value)) + [record(diary.present)]
  orders = [[0, 1, 2, 3], [0, 2, 1, 3], [0, 1, 1, 3], [1, 2, 3, 3], [0, 1, 3, 3], [0, 1, 2, 1]]
  are_refused = orders.map(order => is_refused(header(diary) + order.flat_map(k => records[k])))
  expect are_refused == [false, true, true, true, true, true]
}
