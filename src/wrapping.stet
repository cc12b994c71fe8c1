// Wraps a paragraph to a width in columns.
//
// A letter here is any character that takes up room, including a space. The breaks are chosen from
// the letters alone, and then each letter gets its accents back. So an accent can't move a break,
// or be parted from its letter.
import unicode

// The widest letters take two columns, and a line has to hold at least one.
pub type Width = Int where it >= 2

fn columns(char: Char) -> Int {
  claim 0 <= result <= 2

  // **A combining accent never takes up a column.**
  claim if unicode.category(char) is :nonspacing_mark | :enclosing_mark { result == 0 }

  if is_accent(char) or char.is_unsafe_to_print() { 0 } else { unicode.char_width(char) }
}

fn is_accent(char: Char) -> Bool { unicode.category(char) is :nonspacing_mark | :enclosing_mark }

fn letters_of(text: Str) -> List<Char> { text.char_list().filter(char => columns(char) > 0) }

// A paragraph with nothing to show has no lines.
pub fn wrap(text: Str, width: Width) -> List<Text> {
  // The number of lines depends only on the characters that take up a column.
  claim result.size == line_spans(letters_of(text), width).size

  accented = accented_letters(text)
  line_spans(letters_of(text), width).map(span => accented[span.start..span.end].join(""))
}

// Typing an accent anywhere in a paragraph leaves it with as many lines as it had.
pub proof fn accent_adds_no_line(
  plain: Str,
  marked: Str,
  before: [Char],
  accent: Char,
  after: [Char],
  width: Width,
) {
  require unicode.category(accent) is :nonspacing_mark | :enclosing_mark
  require plain.char_list() == before + after, marked.char_list() == before + [accent] + after
  claim if wrap(plain, width) returns plain_lines and wrap(marked, width) returns marked_lines {
    marked_lines.size == plain_lines.size
  }

  prove (before + [accent]).filter(char => columns(char) > 0)
    == before.filter(char => columns(char) > 0)
}

// Returns each letter, joined to the accents that follow it.
fn accented_letters(text: Str) -> List<Text> {
  var letters = List<Text>()
  for char in text.chars {
    if columns(char) > 0 { letters.push("") }
    if letters.is_empty() or char.is_unsafe_to_print() { continue }
    letters[letters.size - 1].push_char(char)
  }

  letters
}

data Span { start: Size, end: Size }

spec fn total_columns(letters: [Char]) -> Int { letters.sum(letter => columns(letter)) }

fn line_spans(letters: [Char], width: Width) -> List<Span> {
  // No line is too wide.
  claim every span in result {
    span.start < span.end <= letters.size and total_columns(letters[span.start..span.end]) <= width
  }

  // The lines are in order and don't overlap, and only spaces are left out.
  claim every i in 1..result.size { result[i - 1].end <= result[i].start }
  claim every at, letter in letters {
    letter == ' ' or result.any(span => span.start <= at < span.end)
  }

  var spans = List<Span>(), start = 0
  while start < letters.size {
    if letters[start] == ' ' {
      start += 1
    } else {
      end = start + first_line_size(letters[start..], width)
      spans.push(Span { start, end })
      start = end
    }
  }

  spans
}

// A line ends after the last word that fits. If its first word doesn't, that's cut at the margin.
fn first_line_size(letters: [Char], width: Width) -> Size {
  require not letters.is_empty()
  claim 0 < result <= letters.size and total_columns(letters[..result]) <= width

  var used = 0, word_end: Size? = none
  for at, letter in letters {
    if at > 0 and letter == ' ' and letters[at - 1] != ' ' { word_end = at }
    if columns(letter) > width - used { return word_end else at }
    used += columns(letter)
  }

  if letters[letters.size - 1] == ' ' { word_end else letters.size } else { letters.size }
}
