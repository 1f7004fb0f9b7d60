// Text for a file, or for the terminal once the program has left it.
import printf

pub fn page(lines: [Text]) -> Text { lines.map(line => "{printable(line)}\n").join("") }

// A name may have been pasted, or edited by hand in the file, so it can hold any character.
fn printable(line: Str) -> Text {
  // Nothing in a line can send a command to a terminal, or turn its text around.
  claim every character in result.chars.remaining() { not character.is_unsafe_to_print() }

  var visible = ""
  for character in line.chars {
    match character {
      '\t' => visible.push(' ')
      // Unicode's direction marks, embeddings, overrides and isolates
      '\u{61C}' | '\u{200E}' | '\u{200F}' | '\u{202A}'..='\u{202E}' | '\u{2066}'..='\u{2069}' => {}
      else => visible.push_char(character)
    }
  }

  printf.replace_control_chars(visible)
}
