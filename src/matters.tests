// Two matters to copy, with each kind of deadline, entered from the top down.
//
// Served          Mon 2026-12-28
//   Opposition    Thu 2027-01-07
//     Reply       Mon 2027-01-18
// Hearing         Thu 2027-01-21
//   Brief         Tue 2027-01-19, by order, with the rule Lead
//     Errata      Fri 2027-01-29
//   Transcript    Fri 2027-01-22, by order, with no rule
import ./calendar { Calendar }
import ./days
import ./docket { Docket }
import ./plan { Entry, EntryId, NamedRule, Plan, RuleId }
import ./samples {
  counted, event, five_working_days_before, lead_rule, on, response_rule, ten_days_after,
}

pub const served = EntryId(1)
pub const opposition = EntryId(2)
pub const reply = EntryId(3)
pub const hearing = EntryId(4)
pub const brief = EntryId(5)
pub const errata = EntryId(6)
pub const transcript = EntryId(7)

fn ordered(title: Str, date: Str, rule: RuleId?) -> Entry {
  Entry { title, timing: :deadline(hearing, :ordered(on(date), rule)) }
}

pub fn matters() -> Docket {
  plan = Plan {
    calendar: Calendar {
      holidays: Map.of_pairs([(on("2026-12-25"), "Christmas"), (on("2027-01-01"), "New Year")]),
    },
    rules: Map.of_pairs([
      (response_rule, NamedRule { name: "Response", rule: ten_days_after }),
      (lead_rule, NamedRule { name: "Lead", rule: five_working_days_before }),
    ]),
    entries: Map.of_pairs([
      (served, event("Served", on("2026-12-28"))),
      (opposition, counted("Opposition", served, response_rule)),
      (reply, counted("Reply", opposition, response_rule)),
      (hearing, event("Hearing", on("2027-01-21"))),
      (brief, ordered("Brief", "2027-01-19", lead_rule)),
      (errata, counted("Errata", brief, response_rule)),
      (transcript, ordered("Transcript", "2027-01-22", none)),
    ]),
  }

  Docket.new(plan) catch e { panic("{e.message()}") }
}

// Each row of the outline, indented by its depth, with its date and whether that's ordered.
pub fn rows(docket: Docket) -> List<Text> {
  docket.outline.map(id => {
    (entry, indent) = (docket.entry(id), "  ".repeat(docket.places[id].depth))
    order = if entry.ordered_day() is none { "" } else { " by order" }
    "{indent}{entry.title} {days.show_or_undated(docket.date(id))}{order}"
  })
}
