// What's been typed into a dialog, and the change that it asks for.
import unicode
import ./changes { Change }
import ./copies { EventCopy }
import ./counting { Count, Rule, Unit, Way }
import ./days { Day }
import ./plan { Basis, Entry, EntryId, Mark, NamedRule, Origin, Plan, RuleId }

// Why a change wasn't made.
pub data Refusal { reason: Text }

// The same form adds an entry or edits one, and a new entry has no id until it's added.
pub data EventForm { id: EntryId? = none, title: Text = "", date: Text = "" }

pub data CopyForm { original: EntryId, title: Text = "", date: Text = "" }

pub data DeadlineForm {
  id: EntryId? = none,
  parent: EntryId,
  title: Text = "",
  rule: RuleId? = none,
  ordered: Text = "",
}

pub data RuleForm {
  id: RuleId,
  name: Text = "",
  count: Text = "",
  unit: Unit = :calendar_days,
  way: Way = :later,
  roll: Way = :later,
}

pub data HolidayForm { name: Text = "", date: Text = "" }

pub data MarkForm { id: EntryId, date: Text, origin: Origin = :due_date }

pub type Form =
  | event(EventForm)
  | copy_event(CopyForm)
  | deadline(DeadlineForm)
  | mark(MarkForm)
  | rule(RuleForm)
  | holiday(HolidayForm)

pub fn new_event() -> Form { :event(EventForm {}) }

pub fn new_deadline(parent: EntryId) -> Form { :deadline(DeadlineForm { parent }) }

pub fn edit_entry(plan: Plan, id: EntryId) -> Form {
  entry = plan.entries[id]
  match entry.timing {
    :event(date) => :event(EventForm { id, title: entry.title, date: typed(date) })
    :deadline(parent, _) => :deadline(DeadlineForm {
      id,
      parent,
      title: entry.title,
      rule: entry.rule(),
      ordered: typed(entry.ordered_day()),
    })
  }
}

pub fn edit_mark(plan: Plan, id: EntryId, today: Day) -> Form {
  mark = plan.marks.get(id) else return :mark(MarkForm { id, date: days.plain(today) })
  :mark(MarkForm { id, date: days.plain(mark.day), origin: mark.origin })
}

pub fn new_rule(plan: Plan) -> Form { :rule(RuleForm { id: plan.unused_rule_id() }) }

pub fn edit_rule(plan: Plan, id: RuleId) -> Form {
  (name, rule) = (plan.rules[id].name, plan.rules[id].rule)
  :rule(RuleForm {
    id,
    name,
    count: "{rule.count}",
    unit: rule.unit,
    way: rule.way,
    roll: rule.roll,
  })
}

fn typed(date: Day?) -> Text {
  if date is some(day) { days.plain(day) } else { "" }
}

pub fn Form.change(self, today: Day) -> Change {
  // Only a deadline's own form for it marks or reopens it, and nothing is done in the future.
  claim if succeeds and result is :put_mark(id, _) | :remove_mark(id) {
    self is :mark(form) and form.id == id
  }

  claim if succeeds and result is :put_mark(_, mark) { mark.day <= today }

  // A deadline gets just the rule that's picked, and what's in its date field is never dropped.
  claim if succeeds and self is :deadline(form) {
    result is :add_entry(entry) | :edit_entry(_, entry)
      and entry.rule() == form.rule
      and if entry.ordered_day() is some(day) {
        days.parse(form.ordered) == some(day)
      } else {
        form.ordered.is_blank()
      }
  }

  match self {
    :event(form) => add_or_edit(form.id, Entry {
      title: required_name(form.title),
      timing: :event(optional_date(form.date)),
    })
    :copy_event(form) => :copy_event(EventCopy {
      original: form.original,
      title: required_name(form.title),
      date: optional_date(form.date),
    })
    :deadline(form) => {
      title = required_name(form.title)
      basis = basis_of(form.rule, optional_date(form.ordered))
      add_or_edit(form.id, Entry { title, timing: :deadline(form.parent, basis) })
    }
    :mark(form) => {
      day = optional_date(form.date) else return :remove_mark(form.id)
      if day > today {
        fail Refusal { reason: "The day done can't be after today." }
      }

      :put_mark(form.id, Mark { day, origin: form.origin })
    }
    :rule(form) => :put_rule(form.id, NamedRule {
      name: required_name(form.name),
      rule: Rule { count: day_count(form.count), unit: form.unit, way: form.way, roll: form.roll },
    })
    :holiday(form) => :put_holiday(required_date(form.date), required_name(form.name))
  }
}

fn add_or_edit(id: EntryId?, take entry: Entry) -> Change {
  if id is some(edited) { :edit_entry(edited, entry) } else { :add_entry(entry) }
}

fn basis_of(rule: RuleId?, ordered: Day?) -> Basis {
  if ordered is some(day) { return :ordered(day, rule) }
  :counted(rule else fail Refusal { reason: "A deadline needs a rule, or a date fixed by order." })
}

fn required_name(text: Str) -> Text {
  trimmed = unicode.trim(text)
  if trimmed.is_empty() { fail Refusal { reason: "It needs a name." } }
  trimmed
}

fn day_count(text: Str) -> Count {
  if text.trim().to_int() is some(number) and Count.of(number) is some(count) { return count }
  fail Refusal {
    reason: "The days have to be a whole number from 0 to {counting.max_count.with_commas()}.",
  }
}

// Only a blank means no date. A slip of the keys mustn't undate an event or lift an order.
fn optional_date(text: Str) -> Day? {
  if text.is_blank() { return none }
  required_date(text)
}

fn required_date(text: Str) -> Day {
  days.parse(text) else fail Refusal { reason: "That isn't a date. Write it as in 2027-03-01." }
}

// Saving an entry's form without retyping its date or choosing another rule keeps its parent, its
// rule and its order.
pub proof fn an_untouched_form_keeps_the_timing(plan: Plan, id: EntryId, today: Day) {
  require plan.entries.has(id)

  claim if edit_entry(plan, id).change(today) returns change {
    change is :edit_entry(edited, entry)
      and edited == id
      and entry.timing == plan.entries[id].timing
  }

  // The form holds the date as text, so this rests on that text reading back as the same day.
  if plan.entries[id].timing is :event(some(day)) | :deadline(_, :ordered(day, _)) {
    days.a_day_reads_back(day)
    prove optional_date(typed(day)) == some(day)
  }
}

// Whatever name and date are typed for a new deadline, it gets no rule unless one is picked. So
// it's fixed by order on that date, or else it's refused.
pub proof fn a_new_deadline_has_no_rule_until_one_is_picked(
  parent: EntryId,
  title: Text,
  ordered: Text,
  today: Day,
) {
  claim new_deadline(parent) is :deadline(opened) and {
    form: Form = :deadline(DeadlineForm { ..opened, title, ordered })
    if form.change(today) returns change {
      change is :add_entry(entry)
        and days.parse(ordered) is some(day)
        and entry.timing == :deadline(parent, :ordered(day, none))
    }
  }
}

// Saving a done deadline's form as it was opened keeps its mark.
pub proof fn an_untouched_form_keeps_the_mark(plan: Plan, id: EntryId, today: Day) {
  require plan.marks.has(id)

  claim if edit_mark(plan, id, today).change(today) returns change {
    change == :put_mark(id, plan.marks[id])
  }

  days.a_day_reads_back(plan.marks[id].day)
}
