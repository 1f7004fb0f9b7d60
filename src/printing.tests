import ./changes { Change }
import ./docket { Docket }
import ./due
import ./notice
import ./plan { NamedRule }
import ./samples {
  applied, brief, event, five_working_days_before, hearing, matters, on, response_rule,
}

// What a name may have in it, and how that's printed.
table Piece     | saved: Str                         | printed: Str {
  word          | "Lee"                              | "Lee"
  space         | " "                                | " "
  tab           | "\t"                               | " "
  accented      | "é"                                | "é"
  hebrew        | "\u{5D0}"                          | "\u{5D0}"
  joiner        | "\u{200D}"                         | "\u{200D}"
  narrow_space  | "\u{202F}"                         | "\u{202F}"
  marks         | "\u{200E}\u{200F}\u{61C}"          | ""
  embeddings    | "\u{202A}\u{202B}\u{202C}"         | ""
  overrides     | "\u{202D}\u{202E}"                 | ""
  isolates      | "\u{2066}\u{2067}\u{2068}\u{2069}" | ""
  command       | "\x1b[2J"                          | "\u{FFFD}[2J"
  short_command | "\u{9B}2J"                         | "\u{FFFD}2J"
  controls      | "\x07\x08\x7f"                     | "\u{FFFD}\u{FFFD}\u{FFFD}"
  line_breaks   | "\r\n\u{2028}\u{2029}"             | "\u{FFFD}\u{FFFD}\u{FFFD}\u{FFFD}"
}

// Gives the name to an event, a deadline, a rule and a holiday, and prints each notice and then the
// Due list.
fn printouts(name: Str) -> Text {
  today = on("2027-01-07")
  var plan = matters().plan
  plan.entries[brief].title = name
  var docket = Docket.new(plan), pages = ""
  edits: List<Change> = [
    :edit_entry(hearing, event(name, on("2027-01-15"))),
    :put_rule(response_rule, NamedRule { name, rule: five_working_days_before }),
    :put_holiday(on("2027-01-19"), name),
  ]

  for change in edits {
    after = applied(docket, change)
    issued = notice.draft(notice.cause(docket, change), docket, after, today)
    pages.add((issued else panic("each has a notice")).printed(1))
    docket = after
  }

  pages + due.printed(docket, today)
}

test "any name is printed as it looks wherever it appears, and sends no commands" (
  pieces: List<Piece>,
) {
  saved = pieces.map(piece => piece.saved).join("")
  printed = pieces.map(piece => piece.printed).join("")
  expect printouts(saved) == printouts("NAME").replace("NAME", printed)
}
