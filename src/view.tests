import system { FakeDisk }
import ./clerk { Clerk, down, end, escape, saved_docket, up }
import ./random_keys { preview_of }
import ./samples { crowded_lawsuit, lawsuit }

with Fs, Disk, FileInfo, FileControl = FakeDisk.new()

test "a refusal and what was typed stay on the screen as time passes" {
  var clerk = Clerk(lawsuit())
  screen = clerk.press(each("m", "eMediation\t2027-06-31\r"))
  clerk.session.advance(1m)
  expect clerk.press("") == screen
}

test "whatever list was scrolled before, the next one that's shown starts at its first line" {
  set_time_limit(120s)
  var clerk = Clerk(crowded_lawsuit())
  _ = clerk.press(down + each("m{end}\t{end}\t", "x{end}", "w{end}", "d2027-05-20\r{end}"))
  for _ in 0..2 {
    was_open = copy clerk.app.sheet
    screen = clerk.press(each(up, down, "\r", escape, "m", "x", "w", "u"))
    if clerk.app.sheet != was_open and first_line(clerk.app) is some(line) {
      expect screen.contains(line)
    }
  }
}

fn first_line(app: App) -> Text? {
  if preview_of(app) is some(:affects(lines)) { return lines[0] }
  match try app.sheet {
    :notice(index) => app.notices()[index].lines[0]
    :why(_, lines) => lines[0].text(app.docket().plan.calendar)
    else => none
  }
}

test "a page's keys do nothing while a dialog is open, even outside a text field" {
  var clerk = Clerk(lawsuit())
  _ = clerk.press("d +1\r\raTask\t")
  saved = saved_docket()
  _ = clerk.press(each("q", "u", "x", "m", "e", "c", "2"))
  expect clerk.app.form is some(:deadline(form)) and form.title == "Task"
  expect clerk.app.sheet is none and clerk.app.page is :outline
  expect saved_docket().plan == saved.plan and not clerk.session.has_quit()
}

test "every screen can be drawn in a tiny terminal" {
  var clerk = Clerk(lawsuit())
  clerk.session.resize(each((1, 1), (20, 5)))
  _ = clerk.press(
    each("", "2a", "3a", "4", "5", "5f\r", "a", "c", "{down}m", "{down}w", "{down}f", "x", "d +1\r")
  )
  expect not clerk.session.has_quit()
}
