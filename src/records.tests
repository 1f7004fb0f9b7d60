import ./random_changes { Step }
import ./samples { applied, done_on, lawsuit, on }

const sample = `
  {
    "closed_weekdays": ["saturday", "sunday"],
    "holidays": {"2027-05-31": "Memorial Day"},
    "rules": [{"id": 1, "name": "Response", "count": 10, "unit": "calendar_days", "way": "later", "roll": "later"}],
    "entries": [
      {"id": 1, "title": "Service", "date": "2027-05-19"},
      {"id": 2, "title": "Answer", "parent": 1, "rule": 1}
    ],
    "notices": []
  }
  `

test "dates are worked out as a file is read" {
  expect decode(sample).docket.date(EntryId(2)) == on("2027-06-01")
}

test "a file from before there were marks has nothing done" {
  expect decode(sample).docket.plan.marks.is_empty()
}

test "a mark is read from its deadline's row" {
  mark = `"done": {"on": "2027-05-22", "dependents_count_from": "day_done"}`
  docket = decode(sample.replace(`"parent": 1`, `"parent": 1, ` + mark)).docket
  expect docket.mark(EntryId(2)) == done_on("2027-05-22", :day_done)
}

test "whatever is saved reads back the same, in the same order" (steps: List<Step>, cause: Text) {
  var records = Records { docket: lawsuit() }
  for step in steps {
    before = records.docket
    after = applied(before, step.change(before) else continue) catch _ { continue }
    if notice.draft(cause, before, after, on("2027-01-07")) is some(issued) {
      records.notices.push(Frozen.of(issued))
    }

    records.docket = after
  }

  read_back = decode(records.encode())
  expect read_back.docket.plan == records.docket.plan and read_back.notices == records.notices
  expect read_back.docket.outline == records.docket.outline
}

test "a file that's been spoiled is refused" {
  (right, wrong) = each(
    (`"id": 2`, `"id": 1`),
    (
      `"rules": [`,
      `"rules": [{"id": 1, "name": "", "count": 1, "unit": "working_days", "way": "later", "roll": "later"},`,
    ),
    (`"Memorial Day"`, `"Memorial Day", "2027-05-31": "Storm"`),
    (`"parent": 1`, `"parent": 2`),
    (`"parent": 1`, `"parent": 3`),
    (`"parent": 1, `, ""),
    (`, "rule": 1`, ""),
    (`"rule": 1`, `"rule": 2`),
    (`"count": 10`, `"count": -10`),
    (`"date"`, `"dated"`),
    (
      `"title": "Service"`,
      `"title": "Service", "done": {"on": "2027-05-19", "dependents_count_from": "due_date"}`,
    ),
    (
      `"title": "Answer"`,
      `"title": "Answer", "done": {"on": "2027-02-30", "dependents_count_from": "due_date"}`,
    ),
    (`"title": "Answer"`, `"title": "Answer", "done": {"on": "2027-05-19"}`),
    ("2027-05-19", "2027-02-30"),
    ("2027-05-19", "9999-12-30"),
    (sample, ""),
  )
  expect decode(sample.replace(right, wrong)) fails Damaged { .. }
}
