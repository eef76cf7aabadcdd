// Where the browser keeps the save. It's one file, which is replaced whole or not at all.
import browser

pub const file_name = "mountain"

// What tells one save from another. It's kept with the file, so the two can't disagree. Pages from
// before there were stamps gave every save the same name, and only the time tells those apart.
pub data Stamp { name: Text, time: F64 }

pub port Shelf {
  fetch() within forever -> found(Stamp, List<u8>) | unreadable(Stamp) | missing | refused
  peek() within forever -> found(Stamp) | missing | refused
  store(file: File) keeps within forever -> stored | refused
}

pub data BrowserShelf {}

pub BrowserShelf is Shelf {
  fn fetch(self) -> Shelf.fetch {
    match await Storage.get_file(file_name) {
      :found(file) => if await Files.read_bytes(file) is some(saved) {
        :found(stamp_of(file), saved)
      } else {
        :unreadable(stamp_of(file))
      }
      :missing => :missing
      :failed(_) => :refused
    }
  }

  fn peek(self) -> Shelf.peek {
    match await Storage.get_file(file_name) {
      :found(file) => :found(stamp_of(file))
      :missing => :missing
      :failed(_) => :refused
    }
  }

  fn store(self, file: File) -> Shelf.store {
    if await Storage.set_file(file_name, file) { :stored } else { :refused }
  }
}

fn stamp_of(file: File) -> Stamp { Stamp { name: file.name, time: file.last_modified } }
