// The file in which the browser keeps the office's own book. Every tab shares it.
import browser

pub const key = "books/own"

pub port Drawer {
  read() within forever -> found(List<u8>) | missing | refused

  // Stores `bytes` only if the file still holds `seen`, and answers once they're on disk.
  replace(seen: List<u8>?, bytes: List<u8>) keeps within forever -> saved | refused
}

pub data BrowserDrawer {}

pub BrowserDrawer is Drawer {
  fn read(self) -> Drawer.read { await read_file() }

  fn replace(self, seen: List<u8>?, bytes: List<u8>) -> Drawer.replace {
    {
      // A browser has no locks for a site that's served by plain HTTP.
      if navigator.supports("locks") {
        _ = await navigator.locks.request(key, _ => await replace_file(seen, bytes))
      } else {
        await replace_file(seen, bytes)
      }
    } catch _ {
      return :refused
    }

    :saved
  }
}

fn read_file() -> Drawer.read {
  match await Storage.get_file(key) {
    :found(file) => :found(await Files.read_bytes(file) else return :refused)
    :missing => :missing
    :failed(_) => :refused
  }
}

// A lock's callback has no result, so this fails if it doesn't save.
fn replace_file(seen: List<u8>?, bytes: List<u8>) {
  claim if succeeds { Storage.set_file returned true }

  // Nothing is overwritten that the caller hasn't seen.
  claim before Storage.set_file(_, _) {
    last read_file returned held and held == (seen.map(it => Drawer.read.found(it)) else :missing)
  }

  is_as_seen = match await read_file() {
    :found(held) => seen == held
    :missing => seen is none
    else => false
  }

  file = Files.from_bytes("book.json", "application/json", bytes)
  if not is_as_seen or not await Storage.set_file(key, file) {
    fail BrowserError { name: "AbortError", message: "The book wasn't saved." }
  }
}
