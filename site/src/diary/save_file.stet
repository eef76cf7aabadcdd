// A save is the number of worlds in it, and then a record for each: the pages, and last the
// present. A record is its world's size, checksum and bytes. So a page's record is only made once.
import browser
import bytes
import crc
import ../life/pasture { Pasture }
import ./diary { Diary }

pub fn header(diary: Diary) -> List<u8> {
  var written = List<u8>()
  written.put_le32(u32(diary.pages.size + 1))
  written
}

pub fn record(world: Pasture) -> List<u8> { sealed(bytes.encode(world)) }

fn sealed(body: [u8]) -> List<u8> {
  var written = List<u8>()
  written.put_le32(u32(body.size))
  written.put_le32(crc.crc32(0, body))
  written.extend(body)
  written
}

// Lays out a diary's saves. `records` has each page's record by its day, and `recorded` is the
// diary's count of pages as of those.
pub type Writer { records: Map<Int, Blob>, recorded: Int }

pub fn Writer.new(diary: Diary) -> Writer {
  records = Map.of(diary.pages, page => (page.days, blob_of(page.value)))
  Writer { records, recorded: diary.recorded }
}

fn blob_of(world: Pasture) -> Blob { Blob([Uint8Array(record(world))]) }

// A new page may have the same day as one that was dropped.
pub fn Writer.record_pages(edit self, diary: Diary) {
  if diary.recorded == @recorded { return }
  first_new = max(diary.pages.size - (diary.recorded - @recorded), 0)
  for page in diary.pages[first_new..] { @records[page.days] = blob_of(page.value) }
  @records.retain((day, _) => diary.pages.any(page => page.days == day))
  @recorded = diary.recorded
}

pub fn Writer.save(edit self, diary: Diary) -> Blob {
  @record_pages(diary)
  pages = diary.pages.map(page => @records.get(page.days) else panic("each page has a record"))
  Blob([Uint8Array(header(diary)), Blob(pages), blob_of(diary.present)])
}

// This is none if any part of the save is damaged, or breaks a rule.
pub fn read(saved: [u8]) -> Diary? {
  var worlds = List<Pasture>(), at = 4
  for _ in 0..Int(try saved.le32(0)) {
    (size, checksum) = (Int(try saved.le32(at)), try saved.le32(at + 4))
    at += 8
    if size > saved.size - at { return none }
    body = saved[at..at + size]
    if crc.crc32(0, body) != checksum { return none }
    worlds.push(try Pasture.read(body))
    at += size
  }

  if at != saved.size { return none }
  present = try worlds.pop()
  Diary.restore(worlds, present)
}
