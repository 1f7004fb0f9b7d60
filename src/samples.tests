// Values that several modules' tests share.
import time
import ./calendar { Calendar }
import ./changes { Change }
import ./counting { Rule, Unit, Way }
import ./days { Day, Weekday }
import ./docket { Docket }
import ./plan { Entry, EntryId, Mark, NamedRule, Origin, Plan, RuleId }
import ./records

pub fn on(date: Str) -> Day {
  (time.Date.parse(date) else panic("not a date: {date}")).day_number()
}

// The day on which the motion, the matters and the briefing are looked at.
pub const january_7 = on("2027-01-07")

// Weekends are closed, and so is Monday 2027-05-31.
pub fn with_memorial_day() -> Calendar {
  Calendar { holidays: Map.of_pairs([(on("2027-05-31"), "Memorial Day")]) }
}

pub const ten_days_after = Rule { count: 10, unit: :calendar_days, way: :later, roll: :later }

pub const five_working_days_before = Rule {
  count: 5,
  unit: :working_days,
  way: :earlier,
  roll: :earlier,
}

// Generated days lie close together, so that triggers and holidays meet.
pub type Offset = Int where 0 <= it < 40
pub type SmallCount = Int where 0 <= it <= 20

pub fn nearby(offset: Offset) -> Day { on("2027-12-10") + offset }

pub data SmallRule { count: SmallCount, unit: Unit, way: Way, roll: Way }

pub fn SmallRule.rule(self) -> Rule { Rule { count: @count, unit: @unit, way: @way, roll: @roll } }

pub data SmallCalendar { open: Weekday, closed: List<Weekday>, holidays: List<Offset> }

pub fn SmallCalendar.calendar(self) -> Calendar {
  Calendar {
    closed_weekdays: Set.of(@closed.filter(weekday => weekday != @open)),
    holidays: Map.of(@holidays, offset => (nearby(offset), "Holiday {offset}")),
  }
}

// An entry has the same id in each sample that it's in. Two that never meet may share one, since
// the tests of retired ids need each id of `matters` to be in use, from 1 up to the last.
pub const service = EntryId(1)
pub const served = EntryId(1)
pub const answer = EntryId(2)
pub const opposition = EntryId(2)
pub const reply = EntryId(3)
pub const hearing = EntryId(4)
pub const brief = EntryId(5)
pub const exhibits = EntryId(6)
pub const errata = EntryId(6)
pub const objections = EntryId(7)
pub const transcript = EntryId(7)
pub const trial = EntryId(8)
pub const response_rule = RuleId(1)
pub const lead_rule = RuleId(2)

pub fn counted(title: Str, parent: EntryId, rule: RuleId) -> Entry {
  Entry { title, timing: :deadline(parent, :counted(rule)) }
}

pub fn ordered(title: Str, parent: EntryId, date: Str, rule: RuleId?) -> Entry {
  Entry { title, timing: :deadline(parent, :ordered(on(date), rule)) }
}

pub fn event(title: Str, date: Day?) -> Entry { Entry { title, timing: :event(date) } }

pub fn done_on(date: Str, origin: Origin = :due_date) -> Mark { Mark { day: on(date), origin } }

fn docket_of(take plan: Plan) -> Docket {
  Docket.new(plan) catch e { panic("{e.message()}") }
}

// Makes a change as the first of a run, when no id has been retired.
pub fn applied(before: Docket, change: Change) -> Docket { changes.apply(before, change, Set()) }

// Service           Mon 2027-05-03
//   Answer          Thu 2027-05-13
//     Reply         Mon 2027-05-24
// Hearing           Thu 2027-06-03
//   Brief           Wed 2027-05-26
//   Exhibits        Thu 2027-05-20, by order
//     Objections    Tue 2027-06-01
// Trial             undated
pub fn lawsuit_plan() -> Plan {
  Plan {
    calendar: with_memorial_day(),
    rules: Map.of_pairs([
      (response_rule, NamedRule { name: "Response", rule: ten_days_after }),
      (lead_rule, NamedRule { name: "Lead time", rule: five_working_days_before }),
    ]),
    entries: Map.of_pairs([
      (service, event("Service", on("2027-05-03"))),
      (hearing, event("Hearing", on("2027-06-03"))),
      (reply, counted("Reply", answer, response_rule)),
      (answer, counted("Answer", service, response_rule)),
      (brief, counted("Brief", hearing, lead_rule)),
      (exhibits, ordered("Exhibits", hearing, "2027-05-20", lead_rule)),
      (objections, counted("Objections", exhibits, response_rule)),
      (trial, event("Trial", none)),
    ]),
  }
}

pub fn lawsuit() -> Docket { docket_of(lawsuit_plan()) }

// The lawsuit with Task 1 to Task 100 under its Answer, which is too many for one screen.
pub fn crowded_lawsuit() -> Docket {
  var plan = lawsuit_plan()
  for number in 1..=100 {
    plan.entries[EntryId(100 + number)] = counted("Task {number}", answer, response_rule)
  }

  docket_of(plan)
}

// Hearing           Thu 2027-06-03
//   Reply           Mon 2027-06-14
//   Brief           Thu 2027-06-03, by order
pub fn motion() -> Docket {
  plan = Plan {
    calendar: Calendar { holidays: Map.of_pairs([(on("2027-01-01"), "New Year's Day")]) },
    rules: Map.of_pairs([(response_rule, NamedRule { name: "Response", rule: ten_days_after })]),
    entries: Map.of_pairs([
      (hearing, event("Hearing", on("2027-06-03"))),
      (reply, counted("Reply", hearing, response_rule)),
      (brief, ordered("Brief", hearing, "2027-06-03", none)),
    ]),
  }

  docket_of(plan)
}

// Two matters to copy, with each kind of deadline, entered from the top down.
//
// Served          Mon 2026-12-28
//   Opposition    Thu 2027-01-07
//     Reply       Mon 2027-01-18
// Hearing         Thu 2027-01-21
//   Brief         Tue 2027-01-19, by order, with the rule Lead
//     Errata      Fri 2027-01-29
//   Transcript    Fri 2027-01-22, by order, with no rule
pub fn matters() -> Docket {
  plan = Plan {
    calendar: Calendar {
      holidays: Map.of_pairs([(on("2026-12-25"), "Christmas"), (on("2027-01-01"), "New Year")]),
    },
    rules: Map.of_pairs([
      (response_rule, NamedRule { name: "Response", rule: ten_days_after }),
      (lead_rule, NamedRule { name: "Lead", rule: five_working_days_before }),
    ]),
    entries: Map.of_pairs([
      (served, event("Served", on("2026-12-28"))),
      (opposition, counted("Opposition", served, response_rule)),
      (reply, counted("Reply", opposition, response_rule)),
      (hearing, event("Hearing", on("2027-01-21"))),
      (brief, ordered("Brief", hearing, "2027-01-19", lead_rule)),
      (errata, counted("Errata", brief, response_rule)),
      (transcript, ordered("Transcript", hearing, "2027-01-22", none)),
    ]),
  }

  docket_of(plan)
}

// A docket with something overdue, due today, coming and undated, as of Thu 2027-01-07.
//
// Served          Mon 2026-12-28
//   Opposition    Thu 2027-01-07
//     Reply       Mon 2027-01-18
// Hearing         Thu 2027-01-21
//   Brief         Tue 2027-01-05, by order
//   Transcript    Fri 2027-01-22, by order
// Trial           undated
//   Exhibits      undated
pub fn briefing() -> Docket {
  records.decode(briefing_file).docket catch damage { panic("{damage.reason}") }
}

// This is in the form that the program saved before a deadline could be done.
pub const briefing_file = `
  {
    "closed_weekdays": ["saturday", "sunday"],
    "holidays": {"2026-12-25": "Christmas", "2027-01-01": "New Year's Day"},
    "rules": [{"id": 1, "name": "Response", "count": 10, "unit": "calendar_days", "way": "later", "roll": "later"}],
    "entries": [
      {"id": 1, "title": "Served", "date": "2026-12-28"},
      {"id": 2, "title": "Opposition", "parent": 1, "rule": 1},
      {"id": 3, "title": "Reply", "parent": 2, "rule": 1},
      {"id": 4, "title": "Hearing", "date": "2027-01-21"},
      {"id": 5, "title": "Brief", "parent": 4, "date": "2027-01-05"},
      {"id": 7, "title": "Transcript", "parent": 4, "date": "2027-01-22"},
      {"id": 8, "title": "Trial"},
      {"id": 6, "title": "Exhibits", "parent": 8, "rule": 1}
    ],
    "notices": []
  }
  `

// Each row of the outline, indented by its depth, with its date and whether that's ordered.
pub fn rows(docket: Docket) -> List<Text> {
  docket.outline.map(id => {
    (entry, indent) = (docket.entry(id), "  ".repeat(docket.places[id].depth))
    order = if entry.ordered_day() is none { "" } else { " by order" }
    "{indent}{entry.title} {days.show_or_undated(docket.date(id))}{order}"
  })
}

// The outline cuts these two alike.
pub const long_title = "Plaintiff's opposition to defendant's motion for summary judgment"
pub const other_long_title = "Plaintiff's opposition to defendant's motion to strike"

// Returns 150 characters: a letter, and then as many of the piece as fit.
pub fn long_name(first: Str, piece: Str) -> Text {
  var name = copy first
  for character in piece.repeat(148).char_list()[..148] { name.push_char(character) }
  name + "."
}
