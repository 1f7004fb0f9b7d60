import ./samples { on, with_memorial_day }

test "weekends and holidays are closed, and each says why" {
  calendar = with_memorial_day()
  expect calendar.why_closed(on("2027-05-28")) is none
  expect calendar.why_closed(on("2027-05-29")) == "Saturday"
  expect calendar.why_closed(on("2027-05-30")) == "Sunday"
  expect calendar.why_closed(on("2027-05-31")) == "Memorial Day"
}

test "the working week can be changed" {
  var calendar = Calendar {}
  calendar.toggle(:friday)
  calendar.toggle(:sunday)
  expect not calendar.is_open(on("2027-05-28")) and calendar.is_open(on("2027-05-30"))
}
