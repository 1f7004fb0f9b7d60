import sim
import system { FakeDisk }
import ./changes { apply }
import ./notice { Notice }
import ./samples { answer, hearing, lawsuit, on }

with Fs, Disk, FileInfo, FileControl = FakeDisk.new()

fn opened() -> Folder {
  io.make_folders("firm")
  Folder.open("firm")
}

fn after_move() -> Records {
  moved = apply(lawsuit(), :move(answer, hearing))
  issued = Notice { issued: on("2027-01-07"), cause: "Moved.", lines: ["NOW LATER"] }
  Records { docket: moved, notices: [Frozen.of(issued)] }
}

test "a new folder is empty, and keeps what's saved in it" {
  var folder = opened()
  expect folder.records.docket.outline.is_empty()
  folder.save(Records { docket: lawsuit() })
  folder.save(after_move())
  expect opened().records.docket.plan == after_move().docket.plan
}

test "a file that something else has rewritten is left alone" {
  var folder = opened()
  folder.save(Records { docket: lawsuit() })
  io.save("firm/docket.json", "edited")
  expect folder.save(after_move()) fails io.Error { reason: :changed, .. }
  expect io.read_text("firm/docket.json") == "edited" and folder.records.notices.is_empty()
}

test "a notice is printed to a file of its own" {
  var folder = opened()
  folder.save(after_move())
  expect folder.print_notice(0) == "firm/notice-1.txt"
  expect io.read_text("firm/notice-1.txt")
    == "Change notice 1, Thu 2027-01-07\nMoved.\n\nNOW LATER\n"
}

test "through crashes and a power cut, a change and its notice are kept or lost together" {
  var folder = opened()
  folder.save(Records { docket: lawsuit() })
  was_saved = simulate(() => sim.with_crashes(() => {
    {
      var running = Folder.open("firm")
      running.save(after_move())
      true
    } catch _ {
      false
    }  // A faulty disk may refuse, and then either version may be there.
  }))

  Disk.restart(Sim.below(9))
  found = opened().records
  is_new = found.docket.plan == after_move().docket.plan
  expect is_new or (found.docket.plan == lawsuit().plan and not was_saved)
  expect found.notices.size == if is_new { 1 } else { 0 }
}
