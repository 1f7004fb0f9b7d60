// A docket with something overdue, due today, coming and undated, as of Thu 2027-01-07.
//
// Served          Mon 2026-12-28
//   Opposition    Thu 2027-01-07
//     Reply       Mon 2027-01-18
// Hearing         Thu 2027-01-21
//   Brief         Tue 2027-01-05, by order
//   Transcript    Fri 2027-01-22, by order
// Trial           undated
//   Exhibits      undated
import ./docket { Docket }
import ./plan { EntryId, RuleId }
import ./records

pub const served = EntryId(1)
pub const opposition = EntryId(2)
pub const reply = EntryId(3)
pub const hearing = EntryId(4)
pub const brief = EntryId(5)
pub const transcript = EntryId(6)
pub const trial = EntryId(7)
pub const exhibits = EntryId(8)
pub const response_rule = RuleId(1)

// This is what the program saved before a deadline could be done, with fewer line breaks.
pub const old_file = `
  {
    "closed_weekdays": ["saturday", "sunday"],
    "holidays": {"2026-12-25": "Christmas", "2027-01-01": "New Year's Day"},
    "rules": [{"id": 1, "name": "Response", "count": 10, "unit": "calendar_days", "way": "later", "roll": "later"}],
    "entries": [
      {"id": 1, "title": "Served", "date": "2026-12-28"},
      {"id": 2, "title": "Opposition", "parent": 1, "rule": 1},
      {"id": 3, "title": "Reply", "parent": 2, "rule": 1},
      {"id": 4, "title": "Hearing", "date": "2027-01-21"},
      {"id": 5, "title": "Brief", "parent": 4, "date": "2027-01-05"},
      {"id": 6, "title": "Transcript", "parent": 4, "date": "2027-01-22"},
      {"id": 7, "title": "Trial"},
      {"id": 8, "title": "Exhibits", "parent": 7, "rule": 1}
    ],
    "notices": []
  }
  `

pub fn briefing() -> Docket {
  records.decode(old_file).docket catch damage { panic("{damage.reason}") }
}
