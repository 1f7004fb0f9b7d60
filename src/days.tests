import ./samples { on }

expect show(on("2027-03-01")) == "Mon 2027-03-01"
expect show(on("1969-12-28")) == "Sun 1969-12-28"

test "weekdays agree with the standard library's" (date: time.Date) {
  expect Int(weekday(date.day_number())) + 1 == date.weekday()
}

test "a day reads back as it's written" (day: Day) { expect parse(plain(day)) == day }

test "a date can be shifted as it's typed" {
  expect parse(" 2027-03-01 +14 ") == on("2027-03-15")
  expect parse("2028-03-01-1") == on("2028-02-29")
}

test "what isn't a date is refused" {
  expect parse(each("", "soon", "2027-02-29", "27-03-01", "3/1/2027", "2027-03-011")) is none
  expect parse(each("2027-03-01 14", "2027-03-01 +", "2027-03-0é", "9999-12-31 +1")) is none
  expect parse("2027-03-01 +9223372036854775807") is none
}
