// Undo, by the keys.
import system { FakeDisk }
import ./clerk { Clerk, saved_docket }
import ./samples { lawsuit, on }

with Fs, Disk, FileInfo, FileControl = FakeDisk.new()

test "undo goes back a change at a time, and issues a notice of its own" {
  var clerk = Clerk(lawsuit())
  _ = clerk.press("d +1\r\rxy\r")
  restored = clerk.press("u")
  expect restored.contains(`Undid this change: Removed "Service".`) and restored.contains("ADDED")
  expect clerk.press("\ru").contains("NEWLY EARLIER")
  expect saved_docket().plan == lawsuit().plan and clerk.app.notices().size == 4
  expect clerk.press("\ru").contains("There's nothing to undo.")
}

test "an undo that can't be saved can be tried again" {
  var clerk = Clerk(lawsuit())
  _ = clerk.press("d +1\r\r")
  Fs.free_bytes = 0
  expect clerk.press("u").contains("Not saved")
  Fs.free_bytes = 1 << 30
  _ = clerk.press("u")
  expect saved_docket().plan == lawsuit().plan
}

test "undo goes back through the last 100 changes, and no further" {
  var clerk = Clerk(lawsuit())
  for number in 1..=101 {
    clerk.app.attempt(:put_holiday(on("2030-01-01") + number, "Recess"))
  }

  for _ in 0..100 { clerk.app.undo() }
  expect clerk.press("u").contains("There's nothing to undo.")
  expect saved_docket().plan.calendar.holidays.keys() == [on("2027-05-31"), on("2030-01-02")]
}
