import io
import system { FakeDisk }
import /src/clerk { Clerk, down, end }
import /src/folder { Folder }
import /src/samples { crowded_lawsuit, lawsuit }

with Fs, Disk, FileInfo, FileControl = FakeDisk.new()

test "a change that affects dates shows its notice at once" {
  var clerk = Clerk(lawsuit())
  screen = clerk.press("{down.repeat(3)}d -1\r")
  expect screen.contains("Change notice 1, Sat 2027-05-01") and screen.contains("NEWLY EARLIER")
  expect screen.contains("Tue 2027-05-25 Brief (Hearing)\nwas Wed 2027-05-26, so 1 day earlier")
  expect clerk.press("\r").contains("└ Brief Tue 2027-05-25")
}

test "entering something new, or renaming it, needs no notice" {
  var clerk = Clerk(lawsuit())
  expect clerk.press("aMotion\r\r to dismiss\r4").contains("There are no notices yet.")
}

test "an older notice can be read again and printed" {
  var clerk = Clerk(lawsuit())
  _ = clerk.press("d +1\r\rd +1\r\r4{down}")
  expect clerk.press("\r").contains(`Set "Service" to Tue 2027-05-04.`)
  expect clerk.press("p").contains("Printed to firm/notice-1.txt")
  expect io.read_text("firm/notice-1.txt").contains("was Thu 2027-05-13, so 1 day later")
}

test "p prints the newest notice, from its own screen or from the list" {
  var clerk = Clerk(lawsuit())
  expect clerk.press("d +1\r\rd +1\r{each("", "\r4")}p").contains("Printed to firm/notice-2.txt")
  expect io.read_text("firm/notice-2.txt").contains(`Set "Service" to Wed 2027-05-05.`)
}

test "the screen names the printed file, however long its folder's path is" {
  var clerk = Clerk(lawsuit())
  path: Path = "firm/{"matters".repeat(20)}"
  io.make_folders(path)
  clerk.app.folder = Folder.open(path)
  screen = clerk.press("eHearing\t2027-06-03\rd +1\rp")
  expect screen.contains("Printed to …") and screen.contains("matters/notice-1.txt")
}

test "a long notice can be read to its last line" {
  var clerk = Clerk(crowded_lawsuit())
  expect clerk.press("d +7\r{end}")
    .contains("Tue 2027-06-01 Task 100 (Service)\nwas Mon 2027-05-24, so 8 days later")
}

test "it says so if a notice can't be printed" {
  var clerk = Clerk(lawsuit())
  _ = clerk.press("d +1\r")
  Fs.free_bytes = 0
  expect clerk.press("p").contains("Not printed")
}
