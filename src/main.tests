// These tests run the real main on a simulated machine.
import extra/tui
import server/scenarios {
  HostProcess, becomes_true, move_clock, read_file, run_command, start_command, write_file,
}
import ./clerk { clear, down, home, pasted, up }
import ./records { Records }
import ./samples { briefing_file, january_7, lawsuit, matters, motion, on }

// A simulated machine's clock always starts on this day.
const first_day = on("2027-03-01")

// The machine has this file as the docket in the folder `firm`, and its clock is set to `today`.
fn with_file(saved: Str, today: Day, scene: fn()) {
  scenarios.run(main, autostart: false, files: [("firm/docket.json", saved)], () => {
    move_clock((today - first_day) * 24h)
    scene()
  })
}

fn with_lawsuit(scene: fn()) {
  with_file(Records { docket: lawsuit() }.encode(), first_day, scene)
}

fn with_matters(scene: fn()) {
  with_file(Records { docket: matters() }.encode(), january_7, scene)
}

fn screen(program: HostProcess) -> Text {
  var pane = tui.Pane.new(80, 24, 0)
  _ = pane.push(program.terminal_output().bytes)
  pane.frame(0).text()
}

// Types the keys, and waits for the screen to show the text.
fn press(program: HostProcess, keys: Str, expected: Str) {
  program.type_text(keys)
  expect becomes_true(5s, () => screen(program).contains(expected))
}

fn start(folder: Str) -> HostProcess {
  program = start_command(folder, has_terminal: true)
  press(program, "", "Today is")
  program
}

test "a new folder starts empty, and q quits" with scenarios {
  with_lawsuit(() => {
    program = start("new")
    press(program, "", "no events yet")
    program.type_text("q")
    expect program.wait_for_exit(1s) == 0
  })
}

test "README.md's walk-through runs as shown" with scenarios {
  with_lawsuit(() => {
    program = start("my-docket")
    press(program, "2aResponse\t10\r", "10 calendar days after")
    press(program, "1eHearing\t2027-06-03\r", `Added "Hearing".`)
    press(program, "aReply\t{down}\r", `Added "Reply".`)
    press(program, "w", `Why "Reply" is Mon 2027-06-14`)
    press(program, "\reService\t2027-05-03\r", `Added "Service".`)
    press(program, "{up}m{down}{down}\rp", "Printed to my-docket/notice-1.txt")
    expect read_file("my-docket/notice-1.txt") == """
      Change notice 1, Mon 2027-03-01
      Moved "Reply" under "Service".

      NEWLY EARLIER
        Thu 2027-05-13  Reply (Service)
                        was Mon 2027-06-14, so 32 days earlier
                        ! No holidays are entered for 2027.

      """
  })
}

test "quitting prints this run's notices, and not earlier ones" with scenarios {
  with_lawsuit(() => {
    for number in 1..=2 {
      program = start("firm")
      press(program, "d -1\r", "NEWLY EARLIER")
      program.type_text("q")
      expect program.wait_for_exit(1s) == 0
      printed = screen(program)
      expect printed.starts_with("Change notice {number},") and printed.count("Change notice") == 1
      expect printed.contains("Answer (Service)")
    }
  })
}

test "a name that's pasted with a tab or a direction mark prints as it looks, and is saved as it is"
    with scenarios {
  name = "Lee{each("", "\u{200E}", "\u{200F}")} v. Ames\t27-cv-412"
  with_matters(() => {
    program = start("firm")
    press(program, "e{pasted(name)}\t2027-02-01\r5p", "Printed to")
    due_list = read_file("firm/due-2027-01-07.txt") else panic("it was printed")
    expect due_list.ends_with("  Mon 2027-02-01    Lee v. Ames 27-cv-412\n")

    page = """
      Change notice 1, Thu 2027-01-07
      Set "Lee v. Ames 27-cv-412" to Mon 2027-02-08.

      NOW LATER
        Mon 2027-02-08  Lee v. Ames 27-cv-412
                        was Mon 2027-02-01, so 7 days later

      """
    press(program, "1d +7\rp", "Printed to firm/notice-1.txt")
    expect read_file("firm/notice-1.txt") == page
    program.type_text("q")
    expect program.wait_for_exit(1s) == 0 and screen(program).trim() == page.trim()

    press(start("firm"), "3\t ", "Closed Mondays.")
    saved = records.decode((read_file("firm/docket.json") else panic("it was saved")).bytes)
    expect saved.docket.plan.entries.values().last()?.title == name
  })
}

test "Ctrl-C isn't a success" with scenarios {
  with_lawsuit(() => {
    program = start("firm")
    program.type_text("\x03")
    expect program.wait_for_exit(1s) == 130
  })
}

test "a window that's left open for days dates its notice by the new day" with scenarios {
  with_lawsuit(() => {
    program = start("firm")
    press(program, "", "Today is Mon 2027-03-01")
    move_clock(72 * 24h)
    press(program, "d -1\r", "Change notice 1, Wed 2027-05-12")
    expect screen(program).contains("This is today.")
  })
}

test "a window that's left open shows the new day before any key is pressed" with scenarios {
  with_lawsuit(() => {
    program = start("firm")
    move_clock(24h)
    press(program, "", "Today is Tue 2027-03-02")
  })
}

test "a window that's left open past midnight says what's overdue by the new day" with scenarios {
  with_matters(() => {
    program = start("firm")
    press(program, "", "! 0 overdue, 1 due today. Press 5.")
    move_clock(24h)
    press(program, "", "Today is Fri 2027-01-08")
    expect screen(program).contains("! 1 overdue, 0 due today. Press 5.")
  })
}

test "a move's preview that's left open warns of what has since become past" with scenarios {
  with_lawsuit(() => {
    program = start("firm")
    press(program, "{down}m{down.repeat(3)}", "Mon 2027-06-14  Answer")
    move_clock(106 * 24h)
    press(program, "\t", "Today is Tue 2027-06-15")
    expect screen(program).contains("This is already past.")
  })
}

test "a change that's on the screen survives a kill" with scenarios {
  with_lawsuit(() => {
    program = start("firm")
    press(program, "3\t ", "Closed Mondays.")
    program.signal(:kill)
    _ = program.wait_for_exit(1s)
    press(start("firm"), "", "Tue 2027-05-25")
  })
}

test "starting says what's overdue and due today, and leaves out what's been done" with scenarios {
  with_file(briefing_file, january_7, () => {
    first_run = start("firm")
    press(first_run, "", "Today is Thu 2027-01-07")
    press(first_run, "", "! 1 overdue, 1 due today. Press 5.")
    press(first_run, "5f\ru", "Undid this change")
    press(first_run, "{home}f\r", "\nMarked \"Brief\" done")  // The undo's message quotes this.
    first_run.signal(:kill)
    _ = first_run.wait_for_exit(1s)

    second_run = start("firm")
    press(second_run, "", "! 0 overdue, 1 due today. Press 5.")
    press(second_run, "", "DONE LATE 2027-01-07")
    press(second_run, "5f\r", `Marked "Opposition" done`)
    move_clock(12 * 24h)
    press(second_run, "", "OVERDUE")
    second_run.type_text("q")
    expect second_run.wait_for_exit(1s) == 0

    move_clock(-12 * 24h)
    expect not screen(start("firm")).contains("overdue")
  })
}

test "after docket.json is restored, printing keeps the notice that had that number"
    with scenarios {
  backup = Records { docket: motion() }.encode()
  with_file(backup, first_day, () => {
    first_run = start("firm")
    press(first_run, "d{clear}2027-05-27\rp", "Printed to firm/notice-1.txt")
    first_run.type_text("q")
    expect first_run.wait_for_exit(1s) == 0
    first = read_file("firm/notice-1.txt") else panic("it was printed")
    expect first.contains(`Set "Hearing" to Thu 2027-05-27.`)

    write_file("firm/docket.json", backup)
    second_run = start("firm")
    press(second_run, "d{clear}2027-06-10\rp", "Printed to")
    expect read_file("firm/notice-1.txt") == first
    expect screen(second_run).contains("Printed to firm/notice-1-2.txt")
    second = read_file("firm/notice-1-2.txt") else panic("it was printed")
    expect second.contains(`Set "Hearing" to Thu 2027-06-10.`)

    press(second_run, "\r4", "Issued")
    press(second_run, "p", "Printed to firm/notice-1-2.txt")
    expect read_file("firm/notice-1-3.txt") is none
  })
}

test "a second window on the same docket is refused, and the first carries on" with scenarios {
  with_lawsuit(() => {
    first = start("firm")
    second = start_command("firm", has_terminal: true)
    press(first, "3\t ", "Closed Mondays.")
    expect second.wait_for_exit(1s) == 1 and screen(second).contains("open in another window")
  })
}

test "a damaged docket is left alone" with scenarios {
  with_lawsuit(() => {
    write_file("firm/docket.json", "shopping list")
    result = run_command("firm")
    expect result.exit_code == 1 and result.stderr.contains("docket.json is damaged")
    expect read_file("firm/docket.json") == "shopping list"
  })
}

test "it says so if there's no terminal" with scenarios {
  with_lawsuit(() => {
    result = run_command("firm")
    expect result.exit_code == 1 and result.stderr.contains("can't use the terminal")
  })
}
