// Saves a run's pages in a folder, and the test page in a file. This is the only code that changes
// files, and it never removes or writes over one that the program didn't write.
import io
import ./job { Kind }
import ./svg

// A file that has a page's name, and would be printed along with the new pages.
pub type InTheWay = earlier_page(Text) | other_file(Text)

InTheWay is Shown {
  fn text(self) -> Text {
    match self {
      :earlier_page(file) =>
        "the folder has {file} from an earlier run. Add --replace to remove that run's pages"
      :other_file(file) =>
        "the folder has {file}, which this program didn't write. Move it, or use another folder"
    }
  }
}

// The numbers all have the same width, so that the files sort in the order that they're printed.
pub fn name(kind: Kind, page: Size, count: Size) -> Text {
  "{kind.name}-{(page + 1).zero_pad(max("{count}".size, 3))}.svg"
}

fn has_page_name(kind: Kind, file: Str) -> Bool {
  number = file.strip_prefix("{kind.name}-")?.strip_suffix(".svg") else return false
  number.size >= 3 and number.bytes.all(byte => byte.is_digit())
}

spec fn was_read_as_page(file: Str) -> Bool {
  any io.Folder.read(_, opened) returned contents { opened == file and svg.is_own_page(contents) }
}

// An earlier run's pages are never left among the new ones, where they'd be printed again.
pub fn save(path: Path, kind: Kind, count: Size, may_replace: Bool, draw: fn(Size) -> Text) {
  // A file is removed only on request, and only once it has been read and found to be a page.
  claim before io.Folder.remove(_, file, _) {
    may_replace and has_page_name(kind, file) and was_read_as_page(file)
  }

  // When a run succeeds, nothing that had a page's name is left from before it.
  claim if succeeds {
    last io.Folder.list_names returned files and every file in files {
      if has_page_name(kind, file) { io.Folder.remove(_, file) returned _ }
    }
  }

  // Every page is saved under its own number, and nothing else is.
  claim before io.Folder.save_new(_, file, contents) {
    page = io.Folder.save_new.calls.size
    page < count and file == name(kind, page, count) and contents == draw(page)
  }

  claim if succeeds {
    io.Folder.save_new.calls.size == count and io.Folder.save_new never failed
  }

  claim never uses files except [
    io.Folder.open_or_create,
    io.Folder.lock,
    io.Folder.list_names,
    io.Folder.read,
    io.Folder.remove,
    io.Folder.save_new,
  ]

  folder = io.Folder.open_or_create(path)
  _lock = folder.lock()
  earlier = folder.list_names().filter(file => has_page_name(kind, file))
  for at, file in earlier {
    invariant every done in 0..at { was_read_as_page(earlier[done]) }

    contents = folder.read(file) catch io.Error { reason: :is_folder | :link | :not_file, .. } {
      fail InTheWay.other_file(file)
    }

    if not svg.is_own_page(contents) { fail InTheWay.other_file(file) }
  }

  for at, file in earlier {
    invariant every done in 0..at { io.Folder.remove(_, earlier[done]) returned _ }

    if not may_replace { fail InTheWay.earlier_page(file) }
    folder.remove(file)
  }

  for page in 0..count { folder.save_new(name(kind, page, count), draw(page)) }
}

// A file that the test page would write over.
pub type NotOurs = sheet_file | other_file

// `typed` is the file's name as it was typed, which a Path doesn't keep.
pub fn NotOurs.message(self, typed: Str) -> Text {
  match self {
    :sheet_file => "--out is the file with the sheet's measurements"
    :other_file => "--out is {typed}, which this program didn't write. Move it, or use another name"
  }
}

spec fn was_no_ordinary_file(path: Path) -> Bool {
  any io.stat(seen) returned found { seen == path and found?.kind != :file }
}

spec fn opened_as_page(path: Path) -> Bool {
  any io.File.read_exact(file, at, _) returned read_bytes {
    file.name == path.display()
      and at == 0
      and read_bytes is some(opening)
      and svg.is_own_page(opening)
  }
}

// With no `out`, the page goes to standard output. `sheet` is the file that it was drawn from.
pub fn save_test_page(out: Path?, sheet: Path, page: Str) {
  // It's saved only once it's known that no ordinary file of anyone else's is there.
  claim before io.save_or_print(destination, _) {
    if destination is some(path) {
      is_stream(path) or was_no_ordinary_file(path) or opened_as_page(path)
    }
  }

  claim never uses files except [files.read, io.save_or_print]

  if out is some(path) {
    if io.is_same_file(path, sheet) { fail NotOurs.sheet_file }
    if is_other_file(path) { fail NotOurs.other_file }
  }

  io.save_or_print(out, add => add(page))
}

// Whether saving there would write over an ordinary file that the program didn't write.
fn is_other_file(path: Path) -> Bool {
  if is_stream(path) { return false }
  found = io.stat(path) else return false
  if found.kind is not :file { return false }
  opening = io.open(path).read_exact(0, min(found.size, svg.max_opening_size)) else return true
  not svg.is_own_page(opening)
}

// Whether it names a stream that's already open. That's written to and never replaced, even if the
// shell has sent it to a file.
fn is_stream(path: Path) -> Bool {
  name = path.display()
  number = name.strip_prefix("/dev/fd/") else name.strip_prefix("/proc/self/fd/")
  name == "/dev/stdout" or name == "/dev/stderr" or number?.parse_digits(10) is not none
}

expect name(:page, 0, 2) == "page-001.svg" and name(:preview, 8, 1000) == "preview-0009.svg"
expect has_page_name(:page, name(:page, 0, each(2, 1000, 1_000_000)))

expect not has_page_name(
  :page,
  each("page-1.svg", "page-one.svg", "page-001.svg.bak", "preview-001.svg"),
)

expect not has_page_name(
  :page,
  each("page-01.svg", "page-001a.svg", "page-001-old.svg", "my-page-001.svg"),
)
