// The folder where a docket is kept.
import file_changes { Snapshot }
import io
import ./days { Day }
import ./due
import ./records { Records }

// `records` is always what the file was last known to hold.
pub type Folder { path: Path, on_disk: Frozen<Snapshot>, pub readonly records: Frozen<Records> }

// Makes the folder if it's new, and keeps other runs out of it until the lock is dropped. A second
// window would go on showing dates that the first had changed.
pub fn lock(path: Path) -> io.Lock {
  io.make_folders(path)
  io.lock("{path}/", wait: 0s)
}

pub fn Folder.open(path: Path) -> Folder {
  on_disk = file_changes.snapshot("{path}/docket.json")
  found = if on_disk.bytes is some(bytes) { records.decode(bytes) } else { Records {} }
  Folder { path, on_disk: Frozen.of(on_disk), records: Frozen.of(found) }
}

// A save failed, and so did putting the file back, so it may hold either version.
pub data InDoubt { error: io.Error }

// If this fails with an io.Error, nothing was saved. The reason is :changed if an editor or a
// syncing service has rewritten the file.
pub fn Folder.save(edit self, take updated: Records) {
  claim if fails { identical(self, old self) }

  // The records become the folder's only once they've been written to the file.
  claim if succeeds { identical(@records, old updated) }
  claim if succeeds {
    any Snapshot.replace_if_unchanged(_, _, written, _) returned _ {
      written == (old updated).encode().bytes
    }
  }

  // Nor is a save that succeeds ever taken back.
  claim if succeeds { Folder.take_back never called }

  bytes = updated.encode().into_bytes()
  @on_disk.replace_if_unchanged("{@path}/docket.json", bytes) catch error {
    if error.reason is not :changed {
      @take_back(bytes) catch _ { fail InDoubt { error } }
    }

    fail error
  }

  @on_disk = Frozen.of(Snapshot { bytes })
  @records = Frozen.of(updated)
}

// A write can fail after it has replaced the file, while it's making that durable.
fn Folder.take_back(self, written: List<u8>) {
  file: Path = "{@path}/docket.json"
  if file_changes.snapshot(file).bytes == @on_disk.bytes { return }
  ours = Snapshot { bytes: written }
  match @on_disk.bytes {
    some(previous) => ours.replace_if_unchanged(file, previous)
    none => ours.remove_if_unchanged(file)
  }
}

// A docket that was restored from a copy reuses notice numbers, so another notice may already have
// the name.
pub fn Folder.print_notice(self, index: Size) -> Text {
  @print("notice-{index + 1}", @records.notices[index].printed(index + 1))
}

pub fn Folder.print_due_list(self, today: Day) -> Text {
  @print("due-{days.plain(today)}", due.printed(@records.docket, today))
}

// Writes a page as a text file for a printer or an e-mail, and returns where.
fn Folder.print(self, name: Str, page: Str) -> Text {
  var attempt = 0
  loop {
    attempt += 1
    suffix: Text = if attempt == 1 { "" } else { "-{attempt}" }
    file: Path = "{@path}/{name}{suffix}.txt"
    if not has_text(file, page) {
      io.save_new(file, page) catch io.Error { reason: :exists, .. } { continue }
    }

    return "{file.display()}"
  }
}

// A file that may not be read isn't known to have it. A pipe isn't read, since that could hang.
fn has_text(file: Path, text: Str) -> Bool {
  found = (io.stat(file) catch io.Error { reason: :denied, .. } { none }) else return false
  if found.kind is not :file or found.size != text.size { return false }
  (io.read(file) == text.bytes) catch io.Error { reason: :denied, .. } { false }
}
