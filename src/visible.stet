// Text that's pasted or joined from other files has characters that its writer can't see. They're
// taken out before it's read, so that they can't hide a heading, a blank line or a repeated name.
import unicode
import ./wrapping { chars_of }

// Returns the text as it looks. A word processor's soft line break becomes an ordinary one.
pub fn as_seen(text: Str) -> Text {
  // **Every letter, accent, space and line break is kept, in order.** Nothing invisible is one.
  claim reading(chars_of(result)) == reading(chars_of(text))

  // **Nothing invisible is left at a line's start, after a space, or after anything in ASCII.**
  claim hides_nothing(chars_of(result))

  var seen = "", can_join = false
  spec var done: [Char] = []
  for char in text.chars {
    invariant chars_of(text) == done + chars_of(_rest)
    invariant reading(chars_of(seen)) == reading(done)
    invariant ends_in_cr(chars_of(seen)) == ends_in_cr(done)
    invariant hides_nothing(chars_of(seen))
    invariant if can_join {
      chars_of(seen).last() is some(last) and Int(last) >= 128 and not last.is_space()
    }

    spec done += [char]
    prove lf_prints_nothing
    spec before = chars_of(seen)
    if char is '\u{b}' | '\u{85}' | '\u{2028}' | '\u{2029}' {
      // CRLF is the only line break that can't pair up with one that's beside it.
      seen.push_char('\r')
      prove chars_of(seen) == before + ['\r']
      prove reading(chars_of(seen)) == reading(done) and ends_in_cr(chars_of(seen))
      seen.push_char('\n')
      prove chars_of(seen) == before + ['\r'] + ['\n']
    } else if not is_invisible(char) or (can_join and is_shaping(char)) {
      seen.push_char(char)
      prove chars_of(seen) == before + [char]
    } else {
      continue
    }

    can_join = Int(char) >= 128 and not char.is_space()
  }

  seen
}

// For comparing names, this also takes out the invisible characters that `as_seen` keeps.
pub fn without_invisibles(text: Str) -> Text {
  var visible = ""
  for char in text.chars {
    if not is_invisible(char) { visible.push_char(char) }
  }

  visible
}

spec fn hides_nothing(chars: [Char]) -> Bool {
  every at, char in chars {
    if unicode.is_default_ignorable(char) {
      at > 0 and Int(chars[at - 1]) >= 128 and not chars[at - 1].is_space()
    }
  }
}

// The characters that print, with an LF for each line break of any kind. CRLF is one break.
spec fn reading(chars: [Char]) -> [Char] {
  last = chars.last() else return []
  before = chars[..chars.size - 1]
  is_break = last is '\r' | '\u{b}' | '\u{85}' | '\u{2028}' | '\u{2029}'
    or (last == '\n' and not ends_in_cr(before))
  reading(before) + if is_break { ['\n'] } else if prints(last) { [last] } else { [] }
}

spec fn ends_in_cr(chars: [Char]) -> Bool {
  last = chars.last() else return false
  is_unseen = last is not '\u{b}' | '\u{85}' | '\u{2028}' | '\u{2029}' and is_invisible(last)
  if is_unseen { ends_in_cr(chars[..chars.size - 1]) } else { last == '\r' }
}

fn prints(char: Char) -> Bool {
  unicode.category(char) is not :control | :format | :line_separator | :paragraph_separator
    and not unicode.is_default_ignorable(char)
}

// The build works this out from Unicode's tables.
const lf_prints_nothing: Bool = not prints('\n')

fn is_invisible(char: Char) -> Bool {
  unicode.is_default_ignorable(char)
    or (unicode.category(char) is :control and char is not '\t' | '\n' | '\r')
}

// These shape an emoji, a flag or a word in a script such as Persian. They aren't kept after ASCII,
// where they could hide a mark such as ===. SHAPING in legacy/scriptlen.py has them too.
fn is_shaping(char: Char) -> Bool { is_joiner(char) or is_variation_selector(char) }

fn is_joiner(char: Char) -> Bool { char is '\u{200c}' | '\u{200d}' | '\u{e0020}'..='\u{e007f}' }

fn is_variation_selector(char: Char) -> Bool {
  char is '\u{180b}'..='\u{180d}' | '\u{180f}' | '\u{fe00}'..='\u{fe0f}' | '\u{e0100}'..='\u{e01ef}'
}
