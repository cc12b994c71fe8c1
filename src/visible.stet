// Text that's pasted or joined from other files has characters that its writer can't see. They're
// taken out before it's read, so that they can't hide a heading, a blank line or a repeated name.
part appearance

import unicode
import ./wrapping { chars_of }

// Returns the text as it looks. A word processor's soft line break becomes an ordinary one.
pub fn as_seen(text: Str) -> Text {
  // **Every letter, accent, space and line break is kept, in order.** Nothing invisible is one.
  claim letters_and_line_breaks(chars_of(result)) == letters_and_line_breaks(chars_of(text))

  // **Nothing invisible is left at a line's start, after a space, or after anything in ASCII.**
  claim hides_nothing(chars_of(result))

  var seen = "", last_can_be_shaped = false
  spec var done: [Char] = []
  for char in text.chars {
    invariant chars_of(text) == done + chars_of(_rest)
    invariant letters_and_line_breaks(chars_of(seen)) == letters_and_line_breaks(done)
    invariant ends_in_cr(chars_of(seen)) == ends_in_cr(done)
    invariant hides_nothing(chars_of(seen))
    invariant if last_can_be_shaped {
      chars_of(seen).last() is some(last) and Int(last) >= 128 and not last.is_space()
    }

    spec done += [char]
    prove lf_is_control
    spec before = chars_of(seen)
    if char is '\u{b}' | '\u{85}' | '\u{2028}' | '\u{2029}' {
      // CRLF is the only line break that can't pair up with one that's beside it.
      seen.push_char('\r')
      prove chars_of(seen) == before + ['\r']
      prove letters_and_line_breaks(chars_of(seen)) == letters_and_line_breaks(done)
        and ends_in_cr(chars_of(seen))
      seen.push_char('\n')
      prove chars_of(seen) == before + ['\r'] + ['\n']
    } else if is_kept(char, last_can_be_shaped) {
      seen.push_char(char)
      prove chars_of(seen) == before + [char]
    } else {
      continue
    }

    last_can_be_shaped = Int(char) >= 128 and not char.is_space()
  }

  seen
}

// For comparing names, this takes out the invisible characters that `as_seen` keeps.
pub fn without_invisibles(text: Str) -> Text {
  var visible = ""
  for char in text.chars {
    if not is_invisible(char) { visible.push_char(char) }
  }

  visible
}

fn is_kept(char: Char, last_can_be_shaped: Bool) -> Bool {
  if is_invisible(char) {
    last_can_be_shaped and is_shaping(char)
  } else {
    not is_stray_control(char)
  }
}

fn is_invisible(char: Char) -> Bool { unicode.is_default_ignorable(char) }

fn is_stray_control(char: Char) -> Bool {
  unicode.category(char) is :control and char is not '\t' | '\n' | '\r'
}

// These shape an emoji, a flag or a word in a script such as Persian. They aren't kept after ASCII,
// where they could hide a mark such as ===. SHAPING in legacy/scriptlen.py has them too.
fn is_shaping(char: Char) -> Bool {
  is_joiner(char) or is_tag(char) or is_variation_selector(char)
}

fn is_joiner(char: Char) -> Bool { char is '\u{200c}' | '\u{200d}' }

// Tags spell out the region of a flag, such as that of Wales.
fn is_tag(char: Char) -> Bool { char is '\u{e0020}'..='\u{e007f}' }

fn is_variation_selector(char: Char) -> Bool {
  char is '\u{180b}'..='\u{180d}' | '\u{180f}' | '\u{fe00}'..='\u{fe0f}' | '\u{e0100}'..='\u{e01ef}'
}
