// Everything that's saved, and its form as JSON. Counted dates aren't saved, but are worked out
// again each time that it's read.
import json { Json }
import time { Date }
import ./calendar { Calendar }
import ./counting { Count, Rule, Unit, Way }
import ./days { Weekday }
import ./docket { Docket }
import ./notice { Notice }
import ./plan { Entry, EntryId, Mark, NamedRule, Origin, Plan, RuleId, Timing }

// The notices are in the same file as the docket, so that a crash can't keep a change and lose its
// notice. The first one is number 1.
pub data Records { docket: Docket = Docket.empty(), notices: List<Frozen<Notice>> = [] }

pub data Damaged { reason: Text }

data Saved {
  closed_weekdays: List<Weekday>,
  holidays: Map<Date, Text>,
  rules: List<SavedRule>,
  entries: List<SavedEntry>,
  notices: List<SavedNotice>,
}

Saved is Json { is_saved = true }

data SavedRule { id: Int, name: Text, count: Count, unit: Unit, way: Way, roll: Way }

// An entry with no parent is an event. One with a parent and a date is fixed by order.
data SavedEntry { id: Int, title: Text, parent: Int?, rule: Int?, date: Date?, done: SavedMark? }

data SavedMark { on: Date, dependents_count_from: Origin }

data SavedNotice { issued: Date, cause: Text, lines: List<Text> }

pub fn Records.encode(self) -> Text {
  plan = @docket.plan
  saved = Saved {
    closed_weekdays: plan.calendar.closed_weekdays.keys(),
    holidays: Map.of_pairs(
      plan.calendar.holidays.map((day, name) => (Date.from_day_number(day), name))
    ),
    rules: plan.rules.map((id, named) => saved_rule(id, named)),
    entries: plan.entries.map((id, entry) => saved_entry(id, entry, @docket.mark(id))),
    notices: @notices.map(kept => saved_notice(kept)),
  }

  "{json.pretty(json.encode(saved))}\n"
}

fn saved_rule(id: RuleId, named: NamedRule) -> SavedRule {
  rule = named.rule
  SavedRule {
    id: Int(id),
    name: named.name,
    count: rule.count,
    unit: rule.unit,
    way: rule.way,
    roll: rule.roll,
  }
}

fn saved_entry(id: EntryId, entry: Entry, mark: Mark?) -> SavedEntry {
  day = if entry.timing is :event(date) { date } else { entry.ordered_day() }
  SavedEntry {
    id: Int(id),
    title: entry.title,
    parent: entry.parent().map(parent => Int(parent)),
    rule: entry.rule().map(rule => Int(rule)),
    date: day.map(number => Date.from_day_number(number)),
    done: mark.map(made => saved_mark(made)),
  }
}

fn saved_mark(mark: Mark) -> SavedMark {
  SavedMark { on: Date.from_day_number(mark.day), dependents_count_from: mark.origin }
}

fn saved_notice(kept: Notice) -> SavedNotice {
  SavedNotice { issued: Date.from_day_number(kept.issued), cause: kept.cause, lines: kept.lines }
}

// The file may have been edited by hand, so whatever the next save would drop is refused.
pub fn decode(bytes: [u8]) -> Records {
  saved = json.decode_strict<Saved>(bytes) catch e { fail Damaged { reason: "{e}" } }
  calendar = Calendar {
    closed_weekdays: Set.of(saved.closed_weekdays),
    holidays: Map.of_pairs(saved.holidays.map((date, name) => (date.day_number(), name))),
  }

  var plan = Plan { calendar }
  for row in saved.rules {
    if plan.rules.has(RuleId(row.id)) { fail Damaged { reason: "Two rules have the id {row.id}." } }
    rule = Rule { count: row.count, unit: row.unit, way: row.way, roll: row.roll }
    plan.rules[RuleId(row.id)] = NamedRule { name: row.name, rule }
  }

  for row in saved.entries {
    if plan.entries.has(EntryId(row.id)) {
      fail Damaged { reason: "Two entries have the id {row.id}." }
    }

    plan.entries[EntryId(row.id)] = Entry { title: row.title, timing: row.timing() }
    if row.mark() is some(mark) { plan.marks[EntryId(row.id)] = mark }
  }

  Records {
    docket: Docket.new(plan) catch problem { fail Damaged { reason: problem.message() } },
    notices: saved.notices.map(row => {
      Frozen.of(Notice { issued: row.issued.day_number(), cause: row.cause, lines: row.lines })
    }),
  }
}

fn SavedEntry.timing(self) -> Timing {
  match (@parent, @rule.map(id => RuleId(id)), @date.map(date => date.day_number())) {
    (none, none, date) => :event(date)
    (none, some(_), _) => fail Damaged { reason: "\"{@title}\" has a rule, but no parent." }
    (some(parent), rule, some(day)) => :deadline(EntryId(parent), :ordered(day, rule))
    (some(parent), some(rule), none) => :deadline(EntryId(parent), :counted(rule))
    (some(_), none, none) => fail Damaged { reason: "\"{@title}\" has neither a rule nor a date." }
  }
}

fn SavedEntry.mark(self) -> Mark? {
  @done.map(done => Mark { day: done.on.day_number(), origin: done.dependents_count_from })
}

// An entry's row in the file holds its parent, its rule, its order or date and its mark, and gives
// them back.
pub proof fn an_entry_reads_back(id: EntryId, entry: Entry, mark: Mark?) {
  spec row = saved_entry(id, entry, mark)
  claim row.timing() == entry.timing and row.mark() == mark
  claim EntryId(row.id) == id and row.title == entry.title
}
