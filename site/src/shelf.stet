// Where the browser keeps the save. It's one file, which is replaced whole or not at all.
pub const file_name = "mountain"

pub port Shelf {
  fetch() within forever -> found(List<u8>) | unreadable | missing | refused
  store(file: File) keeps within forever -> stored | refused
}

pub data BrowserShelf {}

pub BrowserShelf is Shelf {
  fn fetch(self) -> Shelf.fetch {
    match await Storage.get_file(file_name) {
      :found(file) => if await Files.read_bytes(file) is some(saved) {
        :found(saved)
      } else {
        :unreadable
      }
      :missing => :missing
      :failed(_) => :refused
    }
  }

  fn store(self, file: File) -> Shelf.store {
    if await Storage.set_file(file_name, file) { :stored } else { :refused }
  }
}
