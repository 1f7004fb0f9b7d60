// What the clerk is told, and what a restart finds, when a save fails.
import io
import system { FakeDisk }
import ./app { App }
import ./clerk { Clerk, saved_docket }
import ./folder { Folder }
import ./samples { event, lawsuit, on, service }

with Fs, Disk, FileInfo, FileControl = FakeDisk.new()

test "a change that can't be saved isn't made" {
  var clerk = Clerk(lawsuit())
  Fs.free_bytes = 0
  screen = clerk.press("3\t ")
  expect screen.contains("Not saved") and screen.contains("Monday open")
}

test "a save that fails at its last sync isn't left in the file, and can be tried again" {
  var clerk = Clerk(lawsuit())
  Fs.failing_changes = [5]  // The sixth syncs the folder, once the file has been replaced.
  expect clerk.press("d -7\r").contains("Not saved") and saved_docket().plan == lawsuit().plan
  expect clerk.press("\r").contains("NEWLY EARLIER")
}

test "once something else has rewritten the file, a change is refused and gets no notice" {
  var clerk = Clerk(lawsuit())
  _ = clerk.press("d +1\r\r")
  io.save("firm/docket.json", "edited")
  expect clerk.press(each("d +1\r", "u")).contains("docket.json has changed on the disk.")
  expect clerk.app.notices().size == 1 and io.read_text("firm/docket.json") == "edited"
}

// A save makes fewer calls to the disk than this.
const max_calls = 30

// The first save makes the file, and later ones replace it.
fn app_on_disk(is_new: Bool) -> App {
  if not is_new { return Clerk(lawsuit()).app }
  io.make_folders("firm")
  App { folder: Folder.open("firm"), today: on("2027-05-01") }
}

fn set_service(edit app: App) {
  entry = event("Service", on("2027-04-26"))
  app.attempt(
    if app.docket().has(service) { :edit_entry(service, entry) } else { :add_entry(entry) }
  )
}

fn expect_found_at_a_restart(app: App) {
  found = Folder.open("firm").records
  expect found.docket.plan == app.docket().plan and found.notices == app.notices()
}

test "the tests below reach the last call of a save" {
  var app = app_on_disk(each(false, true))
  Fs.failing_calls = [max_calls]
  set_service(edit app)
  expect not Fs.failing_calls.is_empty()
}

test "wherever a save fails, a restart finds the docket that's shown, and so does a power cut" {
  var app = app_on_disk(each(false, true))
  Fs.failing_calls = [each(0..max_calls)]
  set_service(edit app)
  Fs.failing_calls = []
  expect_found_at_a_restart(app)
  Disk.restart(each(0..3))
  expect_found_at_a_restart(app)

  set_service(edit app)
  expect app.status is :done(_)
}

test "if the disk fails twice, a change is only called saved or not saved when that's so" {
  var app = app_on_disk(each(false, true))
  Fs.failing_calls = [each(0..max_calls), each(0..max_calls)]
  set_service(edit app)
  has_failed_twice = Fs.failing_calls.is_empty()
  Fs.failing_calls = []
  if app.status is :refused(reason) and not reason.starts_with("Not saved") {
    expect has_failed_twice and reason.contains("may or may not")
  } else {
    expect_found_at_a_restart(app)
    Disk.restart(0)
    expect_found_at_a_restart(app)
  }
}
