// What a browser has saved, and what the page says about it.
import crc
import test_tabs { BrowserTab }
import ../diary/diary { Diary }
import ../diary/save_file { header, record }
import ../shelf { file_name }

pub const damaged = "The saved mountain was damaged, so this is a fresh one."
pub const unsaved = "This mountain isn't saved. Storage is full or refused."

pub const behind =
  "Another tab has saved the mountain. Reload to open that one. A change here will replace it."

pub fn save_of(diary: Diary) -> List<u8> {
  header(diary) + diary.pages.flat_map(page => record(page.value)) + record(diary.present)
}

// Its size and its checksum.
pub fn fingerprint(saved: [u8]) -> (Int, Int) { (saved.size, Int(crc.crc32(0, saved))) }

pub fn stored_bytes(tab: BrowserTab) -> List<u8> {
  tab.stored_file(file_name)?.body else panic("nothing is saved")
}

pub fn stored(tab: BrowserTab) -> Diary {
  save_file.read(stored_bytes(tab)) else panic("it's damaged")
}

pub fn holds(tab: BrowserTab, saved: [u8]) -> Bool { stored_bytes(tab) == saved }
