// Generated changes, for tests that try long runs of them on the sample lawsuit.
import ./changes { Change }
import ./copies { EventCopy }
import ./days { Weekday }
import ./docket { Docket }
import ./plan { Entry, Mark, NamedRule, Origin }
import ./samples { Offset, SmallRule, counted, event, nearby }

// Each u8 picks one of the docket's entries or rules.
pub type Step =
  | add_event(Offset?)
  | add_deadline(parent: u8, rule: u8)
  | copy_event(u8, Offset?)
  | set_date(u8, Offset?)
  | move(u8, onto: u8)
  | remove(u8)
  | mark(u8, Offset, Origin)
  | reopen(u8)
  | add_rule(SmallRule)
  | edit_rule(u8, SmallRule)
  | remove_rule(u8)
  | toggle_holiday(Offset)
  | toggle_weekday(Weekday)

fn pick<T: Copy>(choices: [T], number: u8) -> T? {
  if choices.is_empty() { none } else { choices[Int(number) % choices.size] }
}

// Returns none if the docket has nothing that the step applies to.
pub fn Step.change(self, docket: Docket) -> Change? {
  (plan, entries, rules) = (docket.plan, docket.outline, docket.plan.rules.keys())
  deadlines = entries.filter(id => docket.entry(id).parent() is not none)
  match self {
    :add_event(at) => :add_entry(event("Event", at.map(n => nearby(n))))
    :add_deadline(parent, rule) =>
      :add_entry(counted("Task", try pick(entries, parent), try pick(rules, rule)))
    :copy_event(which, at) => :copy_event(EventCopy {
      original: try pick(entries.filter(id => docket.entry(id).parent() is none), which),
      title: "Copy",
      date: at.map(n => nearby(n)),
    })
    :set_date(which, at) => {
      id = try pick(entries, which)
      (entry, date) = (docket.entry(id), at.map(n => nearby(n)))
      parent = entry.parent() else return :edit_entry(id, event(entry.title, date))
      day = date else return :edit_entry(id, counted(entry.title, parent, try entry.rule()))
      :edit_entry(id, Entry { ..entry, timing: :deadline(parent, :ordered(day, entry.rule())) })
    }
    :move(which, onto) => :move(try pick(deadlines, which), try pick(entries, onto))
    :remove(which) => :remove_entry(try pick(entries, which))
    :mark(which, at, origin) =>
      :put_mark(try pick(deadlines, which), Mark { day: nearby(at), origin })
    :reopen(which) => :remove_mark(try pick(plan.marks.keys(), which))
    :add_rule(small) =>
      :put_rule(plan.unused_rule_id(), NamedRule { name: "New", rule: small.rule() })
    :edit_rule(which, small) =>
      :put_rule(try pick(rules, which), NamedRule { name: "Edited", rule: small.rule() })
    :remove_rule(which) => :remove_rule(try pick(rules, which))
    :toggle_holiday(at) if plan.calendar.holidays.has(nearby(at)) => :remove_holiday(nearby(at))
    :toggle_holiday(at) => :put_holiday(nearby(at), "Holiday")
    :toggle_weekday(weekday) => :toggle_weekday(weekday)
  }
}
