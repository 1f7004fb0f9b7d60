import file_details
import sim
import system { FakeDisk }
import ./notice { Notice }
import ./samples { answer, applied, hearing, lawsuit, on }

with Fs, Disk, FileInfo, FileControl = FakeDisk.new()

fn opened() -> Folder {
  io.make_folders("firm")
  Folder.open("firm")
}

fn after_move() -> Records {
  moved = applied(lawsuit(), :move(answer, hearing))
  issued = Notice { issued: on("2027-01-07"), cause: "Moved.", lines: ["NOW LATER"] }
  Records { docket: moved, notices: [Frozen.of(issued)] }
}

test "a new folder is empty, and keeps what's saved in it" {
  var folder = opened()
  expect folder.records.docket.outline.is_empty()
  folder.save(Records { docket: lawsuit() })
  folder.save(after_move())
  expect opened().records.docket.plan == after_move().docket.plan
}

test "a file that something else has rewritten is left alone" {
  var folder = opened()
  folder.save(Records { docket: lawsuit() })
  io.save("firm/docket.json", "edited")
  expect folder.save(after_move()) fails io.Error { reason: :changed, .. }
  expect io.read_text("firm/docket.json") == "edited" and folder.records.notices.is_empty()
}

test "a notice is printed to a file of its own" {
  var folder = opened()
  folder.save(after_move())
  expect folder.print_notice(0) == "firm/notice-1.txt"
  expect io.read_text("firm/notice-1.txt")
    == "Change notice 1, Thu 2027-01-07\nMoved.\n\nNOW LATER\n"
}

// What may already have a name that a notice would be printed under.
type Occupant =
  | nothing
  | same_text
  | cut_short
  | annotated
  | same_size
  | other(List<u8>)
  | folder
  | broken_link

fn Occupant.put(self, file: Path, page: Str) {
  match self {
    :nothing => {}
    :same_text => io.save(file, page)
    :cut_short => io.save(file, page.trim_end())
    :annotated => io.save(file, "{page}Rang the court.")
    :same_size => io.save(file, page.lower_ascii())
    :other(bytes) => io.save(file, bytes)
    :folder => io.make_folders(file)
    :broken_link => file_details.make_symlink("elsewhere.txt", file)
  }
}

fn printout_name(position: Int) -> Text {
  if position == 0 { "notice-1.txt" } else { "notice-1-{position + 1}.txt" }
}

test "whatever is in the folder, a print takes the first name that's free or has its text, and changes nothing else" (
  occupants: List<Occupant>,
) {
  var folder = opened()
  folder.save(after_move())
  page = after_move().notices[0].printed(1)
  for position, occupant in occupants { occupant.put("firm/{printout_name(position)}", page) }

  first_fit =
    occupants.find_where(occupant => occupant is :nothing | :same_text) else occupants.size
  file = "firm/{printout_name(first_fit)}"
  var expected = copy Fs.files
  expected[file] = copy page.bytes
  for _ in 0..2 {
    expect folder.print_notice(0) == file and Fs.files == expected
  }
}

test "a print passes over a file that it may not read" {
  var folder = opened()
  folder.save(after_move())
  io.save("firm/notice-1.txt", after_move().notices[0].printed(1).lower_ascii())
  file_details.set_metadata(io.open_to_write("firm/notice-1.txt"), mode: 0o200)
  expect folder.print_notice(0) == "firm/notice-1-2.txt"
}

test "through crashes, disk faults and a power cut, a print leaves an earlier one as it was" {
  var folder = opened()
  folder.save(after_move())
  io.save("firm/notice-1.txt", "an earlier notice")
  printed = simulate(() => sim.with_crashes(() => some(folder.print_notice(0)) catch _ { none }))
  if printed is some(file) {
    expect Fs.files[file] == after_move().notices[0].printed(1).bytes
  }

  Disk.restart(Sim.below(9))
  expect io.read_text("firm/notice-1.txt") == "an earlier notice"
}

test "through crashes and a power cut, a change and its notice are kept or lost together" {
  var folder = opened()
  folder.save(Records { docket: lawsuit() })
  was_saved = simulate(() => sim.with_crashes(() => {
    {
      var running = Folder.open("firm")
      running.save(after_move())
      true
    } catch _ {
      false
    }  // A faulty disk may refuse, and then either version may be there.
  }))

  Disk.restart(Sim.below(9))
  found = opened().records
  is_new = found.docket.plan == after_move().docket.plan
  expect is_new or (found.docket.plan == lawsuit().plan and not was_saved)
  expect found.notices.size == if is_new { 1 } else { 0 }
}
