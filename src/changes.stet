// The ways that a docket can be changed.
import ./copies { EventCopy, is_entered_last }
import ./days { Day, Weekday }
import ./docket { Docket, adding_moves_nothing, keeps_every_date }
import ./plan { Entry, EntryId, Mark, NamedRule, Plan, RuleId }

// A `put` adds something, or replaces what has that id or day. Removing an entry removes its
// branch.
pub type Change =
  | add_entry(Entry)
  | copy_event(EventCopy)
  | edit_entry(EntryId, Entry)
  | move(EntryId, onto: EntryId)
  | remove_entry(EntryId)
  | put_mark(EntryId, Mark)
  | remove_mark(EntryId)
  | put_rule(RuleId, NamedRule)
  | remove_rule(RuleId)
  | put_holiday(Day, name: Text)
  | remove_holiday(Day)
  | toggle_weekday(Weekday)

// Returns the docket as it is after the change, or fails with a Problem. Every new entry gets its
// id here, and never a retired one.
pub fn apply(before: Docket, change: Change, retired: Set<EntryId>) -> Docket {
  // Each change does just what was asked, and leaves the rest alone. There's a claim for each part
  // of a plan: its holidays, its week, its rules, its marks and its entries.
  claim if succeeds {
    every day: Day {
      result.plan.calendar.holidays.get(day) == match change {
        :put_holiday(put, name) if put == day => some(name)
        :remove_holiday(removed) if removed == day => none
        else => before.plan.calendar.holidays.get(day)
      }
    }
  }

  claim if succeeds {
    every weekday: Weekday {
      (result.plan.calendar.closed_weekdays.has(weekday)
          != before.plan.calendar.closed_weekdays.has(weekday))
        == (change == :toggle_weekday(weekday))
    }
  }

  claim if succeeds {
    every id: RuleId {
      result.plan.rules.get(id) == match change {
        :put_rule(put, named) if put == id => some(named)
        :remove_rule(removed) if removed == id => none
        else => before.plan.rules.get(id)
      }
    }
  }

  claim if succeeds {
    every id: EntryId {
      result.plan.marks.get(id) == match change {
        :put_mark(put, mark) if put == id => some(mark)
        :remove_mark(removed) if removed == id => none
        :remove_entry(_) if not result.has(id) => none
        else => before.plan.marks.get(id)
      }
    }
  }

  claim if succeeds {
    every id: EntryId {
      match change {
        :edit_entry(edited, entry) if edited == id => result.plan.entries.get(id) == some(entry)
        :add_entry(_) | :copy_event(_) if not before.has(id) => true
        :move(moved, _) if moved == id => before.has(id)
        :remove_entry(_) if not result.has(id) => true
        else => result.plan.entries.get(id) == before.plan.entries.get(id)
      }
    }
  }

  // The claim on entries leaves open which ones come and go, and what a moved one becomes. The next
  // five settle that. An addition puts in the one entry that it was given.
  claim if succeeds and change is :add_entry(entry) {
    result.plan.entries.keys().last() is some(id)
      and not before.has(id)
      and result.plan.entries.keys() == before.plan.entries.keys() + [id]
      and result.plan.entries.get(id) == some(entry)
  }

  // A copy has each entry of the original's branch once, nested in the same way.
  claim if succeeds and change is :copy_event(wanted) {
    is_entered_last(wanted, before.branch(wanted.original), before.plan, result.plan)
  }

  // Neither takes a retired id.
  claim if succeeds {
    every id, _ in result.plan.entries { before.has(id) or not retired.has(id) }
  }

  // A move gives a deadline a new parent. It doesn't even reorder the plan's other parts.
  claim if succeeds and change is :move(moved, onto) {
    before.plan.entries.get(moved) is some(entry)
      and entry.timing is :deadline(_, basis)
      and result.plan.entries.get(moved)
        == Entry { title: entry.title, timing: :deadline(onto, basis) }
      and identical(result.plan, Plan { ..before.plan, entries: result.plan.entries })
  }

  // A removal takes the entry that it names, and another one only along with its parent.
  claim if succeeds and change is :remove_entry(removed) {
    every id, entry in before.plan.entries {
      (not result.has(id))
        == (id == removed or entry.timing is :deadline(parent, _) and not result.has(parent))
    }
  }

  // The last three follow from those above and from a Docket's own claims, but they name the harms
  // that a clerk fears, in case one of those is wrong. An ordered date stays put, unless that very
  // deadline is rewritten.
  claim if succeeds {
    every id, entry in before.plan.entries {
      if entry.ordered_day() is some(day) and result.has(id) and not rewrites(change, id) {
        result.date(id) == some(day)
      }
    }
  }

  // Adding to the docket never makes a date that was there slip.
  claim if succeeds and change is :add_entry(_) | :copy_event(_) {
    keeps_every_date(before, result)
  } by {
    adding_moves_nothing(before, result)
  }

  // A new entry is never born done, whatever had its id before, and whatever it's a copy of.
  claim if succeeds {
    every id, _ in result.plan.entries { before.has(id) or not result.is_done(id) }
  }

  var plan = before.plan
  match change {
    :add_entry(entry) => plan.entries[before.plan.unused_entry_ids(1, retired)[0]] = entry
    :copy_event(wanted) => plan = wanted.added_to(before, retired)
    :edit_entry(id, entry) => {
      if not before.has(id) { panic("only an entry that's in the docket is edited") }
      plan.entries[id] = entry
    }
    :move(id, onto) => {
      :deadline(_, basis) = before.entry(id).timing else panic("only a deadline is moved")
      plan.entries[id].timing = :deadline(onto, basis)
    }
    :remove_entry(id) => {
      branch = Set.of(before.branch(id))
      plan.entries.retain((other, _) => not branch.has(other))
      plan.marks.retain((other, _) => not branch.has(other))
    }
    :put_mark(id, mark) => plan.marks[id] = mark
    :remove_mark(id) => plan.marks.retain((other, _) => other != id)
    :put_rule(id, named) => plan.rules[id] = named
    :remove_rule(id) => plan.rules.retain((other, _) => other != id)
    :put_holiday(day, name) => plan.calendar.holidays[day] = name
    :remove_holiday(day) => plan.calendar.holidays.retain((other, _) => other != day)
    :toggle_weekday(weekday) => plan.calendar.toggle(weekday)
  }

  Docket.new(plan)
}

spec fn rewrites(change: Change, id: EntryId) -> Bool {
  change is :edit_entry(edited, _) and edited == id
}
