import system { FakeDisk }
import /src/clerk {
  Clerk, clear, down, end, escape, home, margin, message, pasted, right, saved_docket, up,
}
import /src/docket { Docket }
import /src/plan { Entry, NamedRule, Plan, RuleId }
import /src/samples {
  brief, event, exhibits, hearing, lawsuit, matters, motion, on, opposition, response_rule, rows,
  served, service, ten_days_after, transcript,
}

with Fs, Disk, FileInfo, FileControl = FakeDisk.new()

// The selected entry, as it was saved.
fn selected(clerk: Clerk) -> Entry {
  saved_docket().entry(clerk.app.selected_entry() else panic("the docket is empty"))
}

test "an event is added, and a deadline under it" {
  var clerk = Clerk(lawsuit())
  expect clerk.press("eMediation\t2027-07-01").contains("Thu 2027-07-01")
  expect clerk.press("\raStatement\t{down}{down}\r")
    .contains("└ Statement Thu 2027-06-24 5 working days before")
}

test "a hearing is postponed by adding days to its date" {
  var clerk = Clerk(lawsuit())
  _ = clerk.press("{down.repeat(3)}d +14\r")
  expect saved_docket().date(hearing) == on("2027-06-17")
  expect saved_docket().date(brief) == on("2027-06-10")
}

test "a deadline is fixed by order" {
  var clerk = Clerk(lawsuit())
  _ = clerk.press("{down.repeat(4)}d2027-05-29\r")
  expect saved_docket().entry(brief).ordered_day() == on("2027-05-29")
}

test "lifting an order goes back to the rule" {
  var clerk = Clerk(lawsuit())
  _ = clerk.press("{down.repeat(5)}d{clear}\r")
  expect saved_docket().date(exhibits) == on("2027-05-26")
}

test "opening an entry and saving it changes nothing" {
  var clerk = Clerk(lawsuit())
  _ = clerk.press("{down.repeat(each(0..8))}\r\r")
  expect saved_docket().plan == lawsuit().plan and clerk.app.form is none
}

test "an order with no rule can be renamed, and can't be lifted" {
  var clerk = Clerk(lawsuit())
  _ = clerk.press("aStay\t\t2027-05-29\r\r lifted\r")
  id = clerk.app.selected_entry() else panic("it was just added")
  renamed = Entry {
    title: "Stay lifted",
    timing: :deadline(service, :ordered(on("2027-05-29"), none)),
  }

  expect saved_docket().entry(id) == renamed
  expect clerk.press("d{clear}\r").contains("A deadline needs a rule, or a date fixed by order.")
  expect saved_docket().entry(id) == renamed
}

test "a date that's typed or pasted at the list of rules is the deadline's order" {
  var clerk = Clerk.in_january(matters())
  date = each("2027-02-19", pasted("2027-02-19"), "\t2027-02-19")
  expect clerk.press_on(hearing, "aExhibits\t{date}\r")
    .contains("└ Exhibits Fri 2027-02-19 FIXED BY ORDER")
}

test "a new order has no rule unless one is picked, so its copy keeps the date and is warned of" {
  var clerk = Clerk.in_january(matters())
  date = each("\t2027-02-19", "2027-02-19", pasted("2027-02-19"))
  _ = clerk.press_on(hearing, "aExhibits\t{date}\r")
  expect selected(clerk).timing == :deadline(hearing, :ordered(on("2027-02-19"), none))
  expect message(clerk.press_on(hearing, "cLee hearing\t2027-03-04\r"))
    == `! 2 still fixed by order. Copied "Hearing" as "Lee hearing".`
  expect rows(saved_docket()).last() == "  Exhibits Fri 2027-02-19 by order"
}

test "a new deadline starts with no rule, which is listed first, and is refused until it has one" {
  var clerk = Clerk.in_january(matters())
  screen = clerk.press_on(hearing, "aExhibits\r")
  expect screen.contains("A deadline needs a rule, or a date fixed by order.")
  expect saved_docket().plan == matters().plan
  top = screen.lines().find_where(line => line.contains("(*) No rule, only an order"))
    else panic("no rule isn't chosen")
  expect screen.lines()[top + 1].contains("( ) Response")
  expect screen.lines()[top + 2].contains("( ) Lead")
  expect clerk.press("\t{down}{down}\r").contains("└ Exhibits Thu 2027-01-14 5 working days before")
}

test "the arrows pick a rule for an order, which counts it once the order is lifted" {
  var clerk = Clerk.in_january(matters())
  _ = clerk.press_on(hearing, "aExhibits\t{down}2027-02-19\r")
  expect selected(clerk).timing == :deadline(hearing, :ordered(on("2027-02-19"), response_rule))
  expect clerk.press("d{clear}\r\r").contains("└ Exhibits Mon 2027-02-01 10 calendar days after")
}

test "however many rules there are, a new form starts on none, and an old one on its own" {
  var plan = Plan { entries: Map.of_pairs([(hearing, event("Hearing", on("2027-06-03")))]) }
  count = each(0, 1, 7, 8, 14)
  for number in 1..=count {
    plan.rules[RuleId(100 - number)] = NamedRule { name: "No. {number}", rule: ten_days_after }
  }

  var clerk = Clerk(Docket.new(plan))
  expect clerk.press("aTask\r").contains("(*) No rule") and saved_docket().plan == plan
  _ = clerk.press("\t{end}2027-06-04\r")
  expect selected(clerk).rule() == plan.rules.keys().last()
  expect clerk.press("\r").contains(if count == 0 { "(*) No rule" } else { "(*) No. {count}" })
  _ = clerk.press(escape)
  expect clerk.press("a").contains("(*) No rule")
}

test "an order that's saved untouched keeps its rule, or its lack of one" {
  var clerk = Clerk.in_january(matters())
  (id, rule) = each((brief, "Lead"), (transcript, "No rule"))
  expect clerk.press_on(id, "\r").contains("(*) {rule}")
  _ = clerk.press("\r")
  expect saved_docket().plan == matters().plan and clerk.app.form is none
}

test "what's typed at the list of rules of a saved deadline is refused, or else is its order" {
  var clerk = Clerk.in_january(matters())
  expect clerk.press_on(opposition, "\r\tLead\r").contains("That isn't a date.")
  _ = clerk.press(escape)
  expect saved_docket().plan == matters().plan

  _ = clerk.press("\r\t2027-01-12\r")
  expect saved_docket().entry(opposition).timing
    == :deadline(served, :ordered(on("2027-01-12"), response_rule))
  expect clerk.notice() == [
    "NOW LATER",
    "  Tue 2027-01-12  Opposition (Served)",
    "{margin}was Thu 2027-01-07, so 5 days later",
    "  Fri 2027-01-22  Reply (Served)",
    "{margin}was Mon 2027-01-18, so 4 days later",
  ]
}

test "text at a list or a choice does what it would after another Tab" {
  text = each(" +7", "-2", "é j", pasted("2027-01-05\r\n"), pasted("2027-01-05\r+1"), "2{clear}3")
  (id, form) = each((hearing, "aTask"), (brief, "\r"), (brief, "f"))
  var clerk = Clerk.in_january(matters())
  screen = clerk.press_on(id, "{form}\t\t{text}")
  after_tab = clerk.app.form
  _ = clerk.press(escape)
  expect clerk.press("{form}\t{text}") == screen and clerk.app.form == after_tab
  expect clerk.session.focused_name() == "date"
}

// The keys that go between a form's fields, or within one.
table Motion | typed: Str {
  next_field | "\t"
  last_field | "\x1b[Z"
  up         | up
  down       | down
  right      | right
  home       | home
  end        | end
}

fn typed(motions: [Motion]) -> Text { motions.first_items(6).map(motion => motion.typed).join("") }

test "wherever a date is typed in one of a deadline's forms, it's saved or refused" (
  before: List<Motion>,
  after: List<Motion>,
  is_ordered: Bool,
  is_pasted: Bool,
) {
  set_time_limit(120s)
  date = "2027-01-05"
  var clerk = Clerk.in_january(matters())
  _ = clerk.press_on(
    if is_ordered { brief } else { opposition },
    each("aTask", "\r", "d", "f{clear}"),
  )
  _ = clerk.press(typed(before) + (if is_pasted { pasted(date) } else { date }) + typed(after))
  is_marking = clerk.app.form is some(:mark(_))
  expect clerk.press("").contains(date)

  _ = clerk.press("\r")
  if clerk.app.form is not none {
    expect clerk.app.status is :refused(_) and saved_docket().plan == matters().plan
  } else {
    id = clerk.app.selected_entry() else panic("it was just saved")
    entry = saved_docket().entry(id)
    day = if is_marking { saved_docket().mark(id)?.day } else { entry.ordered_day() }
    expect day == on(date) or entry.title.contains(date)
  }
}

test "a mistake is explained, and what was typed is kept until Esc" {
  (keys, reason) = each(
    ("e \t2027-07-01", "It needs a name."),
    ("eMediation\t2027-06-31", "That isn't a date."),
    ("aSurreply\t{down}{up}", "A deadline needs a rule, or a date fixed by order."),
    ("d{clear}9999-12-30", "would fall outside the years"),
  )
  var clerk = Clerk(lawsuit())
  _ = clerk.press(keys)
  typed = clerk.app.form
  expect clerk.press("\r").contains(reason) and clerk.app.form == typed
  _ = clerk.press(escape)
  expect clerk.app.form is none and saved_docket().plan == lawsuit().plan
}
