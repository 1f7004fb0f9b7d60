// What becomes of a message, a form or a preview that's left open as the date turns.
import system { FakeDisk }
import extra/term_ui as ui
import ./app { App }
import ./clerk { Clerk, down, end, first_rule, home, message }
import ./days { Day }
import ./folder { Folder }
import ./random_keys { Keys, expect_notice }
import ./samples { lawsuit, matters, on, opposition }

with Fs, Disk, FileInfo, FileControl = FakeDisk.new()

test "when the date turns, a message about what's due gives way to a fresh start's" {
  (keys, thursday, friday) = each(
    (
      "aAnswer{first_rule}\r",
      `! This is today. Added "Answer".`,
      "! 2 overdue, 0 due today. Press 5.",
    ),
    (
      "aStay\t2027-01-04\r",
      `! This is already past. Added "Stay".`,
      "! 2 overdue, 0 due today. Press 5.",
    ),
    (
      "cLee\t2026-12-28\r",
      `! 0 overdue, 1 due today. Copied "Served" as "Lee".`,
      "! 2 overdue, 0 due today. Press 5.",
    ),
    (
      "{down.repeat(3)}cLee\t2027-01-08\r",
      `! 1 overdue, 0 due today. 1 still fixed by order. Copied "Hearing" as "Lee".`,
      "! 2 overdue, 0 due today. Press 5.",
    ),
  )
  var clerk = Clerk.in_january(matters())
  expect message(clerk.press(keys)) == thursday
  clerk.app.today += 1
  expect message(clerk.press("")) == friday
}

test "when the date turns, any other message stays, and so does the lack of one" {
  (keys, thursday) = each(
    ("eTrial\r", `Added "Trial".`),
    ("e1 overdue, 0 due today\r", `Added "1 overdue, 0 due today".`),
    ("{down.repeat(3)}cLee\r", `! 1 still fixed by order. Copied "Hearing" as "Lee".`),
    ("u", "There's nothing to undo."),
    (down, ""),
  )
  var clerk = Clerk.in_january(matters())
  expect message(clerk.press(keys)) == thursday
  clerk.app.today += 1
  expect message(clerk.press("")) == thursday
}

// It goes by the words on the screen, so it covers any message, however that's made.
test "whatever was typed last, no message says what's due by another day" {
  set_time_limit(120s)
  var clerk = Clerk(each(lawsuit(), matters()))
  clerk.app = App.start(Folder.open("firm"), on("2027-05-13"))
  clerk.app.entry_row = each(0, 3, 4)
  var shown = message(clerk.press(if each(false, true) { each(Keys.all).typed } else { "" }))

  // The machine may sleep for days, and its clock may be set back.
  for days_passed in [0, 1, 11, 0, -30, 30] {
    clerk.app.today += days_passed
    if days_passed != 0 and ["past", "overdue", "today"].any(word => shown.contains(word)) {
      shown = message_at_a_start(clerk.app.today)
    }

    expect message(clerk.press("")) == shown
  }
}

fn message_at_a_start(today: Day) -> Text {
  var clerk = Clerk {
    app: App.start(Folder.open("firm"), today),
    session: ui.Session.new((80, 24)),
  }

  message(clerk.press(""))
}

test "a new deadline is warned of by the day that its form is saved, not the day it was opened" {
  var clerk = Clerk.in_january(matters())
  _ = clerk.press("aAnswer{first_rule}")
  clerk.app.today += 1
  expect message(clerk.press("\r")) == `! This is already past. Added "Answer".`
  expect clerk.selection().starts_with("└ Answer Thu 2027-01-07")
}

test "a day done that's left in its form past midnight is saved as it's shown" {
  var clerk = Clerk.in_january(matters())
  _ = clerk.press_on(opposition, "f")
  clerk.app.today += 1
  expect message(clerk.press("\r")) == `Marked "Opposition" done on Thu 2027-01-07.`
  expect clerk.selection() == "└ Opposition Thu 2027-01-07 DONE 2027-01-07"
}

test "however many days a preview is left open, it says what the notice then does" {
  var clerk = Clerk(lawsuit())
  _ = clerk.press(down.repeat(4) + each("x", "m{home}", "m{home}{down}", "m{down}{down}", "m{end}"))
  clerk.app.today += each(-7..=21)
  _ = clerk.press("")
  before = copy clerk.app
  _ = clerk.press(if before.sheet is some(:removing(_, _)) { "y" } else { "\r" })
  expect clerk.app.docket().plan != before.docket().plan
  expect_notice(before, clerk.app, false)
}
