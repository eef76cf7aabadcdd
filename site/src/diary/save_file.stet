// A save is the number of worlds in it, and then a record for each: the pages, and last the
// present. A record is its world's size, checksum and bytes. So a page's record is only made once.
import bytes
import crc
import ../life/pasture { Pasture }
import ./diary { Diary }

pub fn header(diary: Diary) -> List<u8> {
  var written = List<u8>()
  written.put_le32(u32(diary.pages.size + 1))
  written
}

pub fn record(world: Pasture) -> List<u8> { sealed(bytes.encode(world)) }

fn sealed(body: [u8]) -> List<u8> {
  var written = List<u8>()
  written.put_le32(u32(body.size))
  written.put_le32(crc.crc32(0, body))
  written.extend(body)
  written
}

// This is none if any part of the save is damaged, or breaks a rule.
pub fn read(saved: [u8]) -> Diary? {
  var worlds = List<Pasture>(), at = 4
  for _ in 0..Int(try saved.le32(0)) {
    (size, checksum) = (Int(try saved.le32(at)), try saved.le32(at + 4))
    at += 8
    if size > saved.size - at { return none }
    body = saved[at..at + size]
    if crc.crc32(0, body) != checksum { return none }
    worlds.push(try Pasture.read(body))
    at += size
  }

  if at != saved.size { return none }
  present = try worlds.pop()
  Diary.restore(worlds, present)
}
