// Wraps a paragraph to a width in columns.
//
// A letter here is any character that takes up room, including a space. Where lines wrap is chosen
// from the letters alone, and then each letter gets its accents back. So an accent can't change
// that, or be parted from its letter.
part proofs/wrapping

import unicode

// The widest letters take two columns, and a line has to hold at least one.
pub type Width = Int where it >= 2

fn columns(char: Char) -> Int {
  claim 0 <= result <= 2

  // **A combining accent never takes up a column.**
  claim if unicode.category(char) is :nonspacing_mark | :enclosing_mark { result == 0 }

  // Anything else that's printed takes the room that a terminal gives it.
  claim if unicode.category(char) is not :nonspacing_mark | :enclosing_mark
      and not char.is_unsafe_to_print() {
    result == unicode.char_width(char)
  }

  if is_accent(char) or char.is_unsafe_to_print() { 0 } else { unicode.char_width(char) }
}

fn is_accent(char: Char) -> Bool { unicode.category(char) is :nonspacing_mark | :enclosing_mark }

fn letters_of(text: Str) -> List<Char> { text.char_list().filter(char => columns(char) > 0) }

pub spec fn chars_of(text: Str) -> [Char] { text.chars.remaining() }
pub spec fn width_of(text: Str) -> Int { total_columns(chars_of(text)) }

// A glyph is a letter and the accents that follow it. Control characters are in none.
spec fn glyphs(chars: [Char]) -> [[Char]] {
  claim every glyph in result { is_glyph(glyph) }

  last = chars.last() else return []
  before = glyphs(chars[..chars.size - 1])
  if columns(last) > 0 { return before + [[last]] }
  if before.is_empty() or last.is_unsafe_to_print() { return before }
  before[..before.size - 1] + [before[before.size - 1] + [last]]
}

// What a text puts on paper, which is all of its glyphs but the spaces.
pub spec fn ink(text: Str) -> [[Char]] { without_spaces(glyphs(chars_of(text))) }

spec fn without_spaces(some_glyphs: [[Char]]) -> [[Char]] {
  some_glyphs.filter(glyph => glyph.first() != ' ')
}

// A line that shows something, has no line break or other control character, and fits.
pub spec fn is_line(text: Str, width: Int) -> Bool {
  not ink(text).is_empty()
    and width_of(text) <= width
    and every char in chars_of(text) { not char.is_unsafe_to_print() }
}

// A paragraph with nothing to show has no lines.
pub fn wrap(text: Str, width: Width) -> List<Text> {
  // The number of lines depends only on the characters that take up a column.
  claim result.size == line_spans(letters_of(text), width).size

  // Each line is the text of one span, with its accents on.
  claim every i, span in line_spans(letters_of(text), width) {
    chars_of(result[i]) == joined(glyphs(chars_of(text))[span.start..span.end])
  }

  // **No line is too wide,** and each letter but a space is there once, in order, with its accents.
  claim every line in result { is_line(line, width) }
  claim result.flat_map(line => ink(line)) == ink(text)

  accented = accented_letters(text)
  letters = letters_of(text)
  spans = line_spans(letters, width)
  spec all = glyphs(chars_of(text))
  proof glyphs_start_with_letters(chars_of(text))
  prove letters == chars_of(text).filter(char => columns(char) > 0)
  lines = spans.map(span => accented[span.start..span.end].join(""))
  prove every i, span in spans { chars_of(lines[i]) == joined(all[span.start..span.end]) } by {
    chars_of_join(accented[span.start..span.end], all[span.start..span.end])
  }

  prove every i, span in spans {
    is_line(lines[i], width) and ink(lines[i]) == without_spaces(all[span.start..span.end])
  } by {
    line_of_glyphs(lines[i], all[span.start..span.end], letters[span.start..span.end])
  }

  proof spans_keep_ink(all, letters, spans, lines, letters.size)
  lines
}

pub fn measure_width(text: Str) -> Int {
  claim result == width_of(text)

  text.char_list().sum(char => columns(char))
}

pub fn indent(text: Str, spaces: Size) -> Text {
  claim result == " ".repeat(spaces) + text and width_of(result) == spaces + width_of(text)

  margin = " ".repeat(spaces)
  proof width_of_spaces(spaces)
  margin + text
}

// Typing an accent anywhere in a paragraph leaves it with as many lines as it had.
pub proof fn accent_adds_no_line(
  plain: Str,
  marked: Str,
  before: [Char],
  accent: Char,
  after: [Char],
  width: Width,
) {
  require unicode.category(accent) is :nonspacing_mark | :enclosing_mark
  require plain.char_list() == before + after, marked.char_list() == before + [accent] + after
  claim if wrap(plain, width) returns plain_lines and wrap(marked, width) returns marked_lines {
    marked_lines.size == plain_lines.size
  }

  prove (before + [accent]).filter(char => columns(char) > 0)
    == before.filter(char => columns(char) > 0)
}

// Returns each letter, joined to the accents that follow it.
fn accented_letters(text: Str) -> List<Text> {
  claim result.map(letter => chars_of(letter)) == glyphs(chars_of(text))

  var letters = List<Text>()
  spec var done: [Char] = []
  for char in text.chars {
    invariant chars_of(text) == done + chars_of(_rest)
    invariant letters.map(letter => chars_of(letter)) == glyphs(done)

    spec done += [char]
    if columns(char) > 0 { letters.push("") }
    if letters.is_empty() or char.is_unsafe_to_print() { continue }
    letters[letters.size - 1].push_char(char)
  }

  letters
}

data Span { start: Size, end: Size }

spec fn total_columns(letters: [Char]) -> Int { letters.sum(letter => columns(letter)) }

spec fn ends_word(letters: [Char], at: Int) -> Bool {
  0 < at <= letters.size and letters[at - 1] != ' ' and (at == letters.size or letters[at] == ' ')
}

// A line of the first `size` letters has room for no further word. It ends where a word does,
// unless it's all one word, and has room for no more of that.
spec fn is_full(letters: [Char], size: Int, width: Int) -> Bool {
  (every end in size + 1..letters.size + 1 {
    if ends_word(letters, end) { total_columns(letters[..end]) > width }
  })
    and (ends_word(letters, size)
      or (0 <= size < letters.size
        and total_columns(letters[..size + 1]) > width
        and every end in 0..size { not ends_word(letters, end) }))
}

fn line_spans(letters: [Char], width: Width) -> List<Span> {
  // No line is too wide.
  claim every span in result {
    span.start < span.end <= letters.size
      and letters[span.start] != ' '
      and total_columns(letters[span.start..span.end]) <= width
  }

  // The lines are in order and don't overlap, and only spaces are left out.
  claim every i in 1..result.size { result[i - 1].end <= result[i].start }
  claim every at, letter in letters {
    letter == ' ' or result.any(span => span.start <= at < span.end)
  }

  claim skips_only_spaces(letters, result, letters.size)

  // No line is shorter than it has to be, which would make its scene look long.
  claim every span in result { is_full(letters[span.start..], span.end - span.start, width) }

  var spans = List<Span>(), start = 0
  while start < letters.size {
    invariant start <= letters.size and skips_only_spaces(letters, spans, start)

    if letters[start] == ' ' {
      start += 1
    } else {
      end = start + first_line_size(letters[start..], width)
      spans.push(Span { start, end })
      start = end
    }
  }

  spans
}

// A line ends after the last word that fits. If its first word doesn't, that's cut at the margin.
fn first_line_size(letters: [Char], width: Width) -> Size {
  require not letters.is_empty()
  claim 0 < result <= letters.size and total_columns(letters[..result]) <= width
  claim if letters[0] != ' ' { is_full(letters, result, width) }

  var used = 0, word_end: Size? = none
  for at, letter in letters {
    invariant used == total_columns(letters[..at]) and used <= width
    invariant if word_end is some(end) { end < at and ends_word(letters, end) }
    invariant every end in (word_end else 0) + 1..at { not ends_word(letters, end) }

    prove every end in at + 1..letters.size + 1 {
      total_columns(letters[..end]) >= used + columns(letter)
    }

    if at > 0 and letter == ' ' and letters[at - 1] != ' ' { word_end = at }
    if columns(letter) > width - used { return word_end else at }
    used += columns(letter)
  }

  if letters[letters.size - 1] == ' ' { word_end else letters.size } else { letters.size }
}
