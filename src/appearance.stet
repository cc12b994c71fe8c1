// The terms in which as_seen's claims describe a text. They share no helper with its code, so that
// one slip can't change both.
part of visible

// What a reader would find in a text: the characters that print, with an LF for each line break of
// any kind. CRLF is one line break.
spec fn letters_and_line_breaks(chars: [Char]) -> [Char] {
  last = chars.last() else return []
  before = chars[..chars.size - 1]
  is_line_break =
    last == '\r' or is_soft_line_break(last) or (last == '\n' and not ends_in_cr(before))
  letters_and_line_breaks(before)
    + if is_line_break { ['\n'] } else if prints(last) { [last] } else { [] }
}

// Whether an LF that came next would be the second half of a CRLF. Characters that are never seen
// don't keep the two apart.
spec fn ends_in_cr(chars: [Char]) -> Bool {
  last = chars.last() else return false
  if is_never_seen(last) { ends_in_cr(chars[..chars.size - 1]) } else { last == '\r' }
}

// Whether each invisible character comes right after one that's neither ASCII nor a space. Anywhere
// else, it could hide a blank line, or a mark such as INT or ===.
spec fn hides_nothing(chars: [Char]) -> Bool {
  every at, char in chars {
    if unicode.is_default_ignorable(char) {
      at > 0 and Int(chars[at - 1]) >= 128 and not chars[at - 1].is_space()
    }
  }
}

spec fn is_soft_line_break(char: Char) -> Bool {
  char is '\u{b}' | '\u{85}' | '\u{2028}' | '\u{2029}'
}

// An invisible or a control character, other than a tab or a line break.
spec fn is_never_seen(char: Char) -> Bool {
  not is_soft_line_break(char)
    and (unicode.is_default_ignorable(char)
      or (unicode.category(char) is :control and char is not '\t' | '\n' | '\r'))
}

spec fn prints(char: Char) -> Bool {
  unicode.category(char) is not :control | :format | :line_separator | :paragraph_separator
    and not unicode.is_default_ignorable(char)
}

// A soft line break becomes CRLF, and the proof has to know that the LF there doesn't also count as
// a character that prints. The prover can't look that up in Unicode's tables, but the build can.
const lf_is_control: Bool = unicode.category('\n') is :control
