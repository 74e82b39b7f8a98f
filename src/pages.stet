// Saves a run's pages in a folder. This is the only code that removes files.
import io
import ./job { Kind }
import ./svg

pub data AlreadyThere { name: Text }

AlreadyThere is Shown {
  fn text(self) -> Text {
    "the folder has {@name} from an earlier run. Add --replace to remove that run's pages"
  }
}

// The numbers all have the same width, so that the files sort in the order that they're printed.
pub fn name(kind: Kind, page: Size, count: Size) -> Text {
  "{kind.name}-{(page + 1).zero_pad(max("{count}".size, 3))}.svg"
}

fn is_page(kind: Kind, file: Str) -> Bool {
  number = file.strip_prefix("{kind.name}-")?.strip_suffix(".svg") else return false
  number.size >= 3 and number.bytes.all(byte => byte.is_digit())
}

// An earlier run's pages are never left among the new ones, where they'd be printed again.
pub fn save(path: Path, kind: Kind, count: Size, may_replace: Bool, draw: fn(Size) -> Text) {
  // A file is removed only on request, and only once it has been read and found to be a page.
  claim before io.Folder.remove(_, file, _) {
    may_replace and is_page(kind, file) and any io.Folder.read(_, opened) returned contents {
      opened == file and svg.is_own_page(contents)
    }
  }

  // Every page is saved under its own number, and nothing else is.
  claim before io.Folder.save(_, file, contents) {
    page = io.Folder.save.calls.size
    page < count and file == name(kind, page, count) and contents == draw(page)
  }

  claim if succeeds {
    io.Folder.save.calls.size == count and io.Folder.save never failed
  }

  claim never uses files except [
    io.Folder.open_or_create,
    io.Folder.lock,
    io.Folder.list_names,
    io.Folder.read,
    io.Folder.remove,
    io.Folder.save,
  ]

  folder = io.Folder.open_or_create(path)
  _lock = folder.lock()
  for file in folder.list_names() {
    if not is_page(kind, file) { continue }
    if not may_replace { fail AlreadyThere { name: file } }
    folder.remove(file)
  }

  for page in 0..count { folder.save(name(kind, page, count), draw(page)) }
}

expect name(:page, 0, 2) == "page-001.svg" and name(:preview, 8, 1000) == "preview-0009.svg"
expect is_page(:page, name(:page, 0, each(2, 1000, 1_000_000)))
expect not is_page(:page, each("page-1.svg", "page-one.svg", "page-001.svg.bak", "preview-001.svg"))

expect not is_page(
  :page,
  each("page-01.svg", "page-001a.svg", "page-001-old.svg", "my-page-001.svg"),
)
