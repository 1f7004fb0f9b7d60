import system { FakeDisk }
import /src/clerk { Clerk, clear, down, right, saved_docket }
import /src/counting { Rule, Unit, Way }
import /src/docket { Docket }
import /src/plan { NamedRule }
import /src/samples { applied, lawsuit, lead_rule, on, reply }

with Fs, Disk, FileInfo, FileControl = FakeDisk.new()

test "a rule is entered with each of its choices" {
  var clerk = Clerk(Docket.empty())
  expect clerk.press("2aResponse\t10\r").contains("Response 10 calendar days after rolls later")
  expect clerk.press("aLead\t5\t{right}\t{right}\r")
    .contains("Lead 5 working days before rolls later")
  expect clerk.press("aEve\t1\t\t\t{right}\r").contains("Eve 1 calendar day after rolls earlier")
}

test "editing a rule recounts the deadlines that use it" {
  var clerk = Clerk(lawsuit())
  _ = clerk.press("2\r\t{clear}7\r")
  expect saved_docket().date(reply) == on("2027-05-17")
}

test "opening a rule and saving it changes nothing" {
  var clerk = Clerk(lawsuit())
  _ = clerk.press("2{down.repeat(each(0, 1))}\r\r")
  expect saved_docket().plan == lawsuit().plan and clerk.app.form is none
}

test "renaming a rule keeps each of its choices" {
  rule = Rule { count: 3, unit: each(Unit.all), way: each(Way.all), roll: each(Way.all) }
  var clerk = Clerk(applied(lawsuit(), :put_rule(lead_rule, NamedRule { name: "Lead", rule })))
  _ = clerk.press("2{down}\r time\r")
  expect saved_docket().plan.rules[lead_rule] == NamedRule { name: "Lead time", rule }
}

test "a count has to be a whole number of days" {
  var clerk = Clerk(lawsuit())
  count = each("", "-1", "ten", "1.5", "3652425", "99999999999999999999")
  expect clerk.press("2aOdd\t{count}\r").contains("The days have to be a whole number")
}

test "only a rule that nothing uses can be removed" {
  var clerk = Clerk(lawsuit())
  expect clerk.press("2x").contains(`"Answer" needs a rule that wouldn't be there.`)
  _ = clerk.press("aSpare\t3\rx")
  expect saved_docket().plan == lawsuit().plan
}
