import system { FakeDisk }
import /src/clerk { Clerk, down, end, escape }
import /src/samples { lawsuit }

with Fs, Disk, FileInfo, FileControl = FakeDisk.new()

test "w explains the selected date, from its event down to its roll" {
  var clerk = Clerk(lawsuit())
  top = clerk.press("{down.repeat(2)}w")
  expect top.contains(`Why "Reply" is Mon 2027-05-24`) and top.contains("Service: Mon 2027-05-03")
  expect clerk.press(end).contains("Mon 2027-05-24 rolled later open")
  expect clerk.press(escape).contains("Event or deadline")
}
