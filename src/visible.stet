// Text that's pasted or joined from other files has characters that its writer can't see. They're
// taken out before it's read, so that they can't hide a heading, a blank line or a repeated name.
import unicode

// Returns the text as it looks. A word processor's soft line break becomes an ordinary one.
pub fn as_seen(text: Str) -> Text {
  var seen = "", can_join = false
  for char in text.chars {
    if char is '\u{b}' | '\u{85}' | '\u{2028}' | '\u{2029}' {
      seen.push('\n')
    } else if not is_invisible(char) or (can_join and is_joiner(char)) {
      seen.push_char(char)
    } else {
      continue
    }

    can_join = Int(char) >= 128 and not char.is_space()
  }

  seen
}

fn is_invisible(char: Char) -> Bool {
  match unicode.category(char) {
    :control => char is not '\t' | '\n' | '\r'
    :format => unicode.is_default_ignorable(char)
    else => false
  }
}

// These shape an emoji, a flag or a word in a script such as Persian. They do nothing after ASCII.
fn is_joiner(char: Char) -> Bool { char is '\u{200c}' | '\u{200d}' | '\u{e0020}'..='\u{e007f}' }
