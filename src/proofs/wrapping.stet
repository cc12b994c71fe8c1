part of wrapping

spec fn is_glyph(chars: [Char]) -> Bool {
  not chars.is_empty() and every at, char in chars {
    (columns(char) > 0) == (at == 0) and not char.is_unsafe_to_print()
  }
}

spec fn joined(some_glyphs: [[Char]]) -> [Char] { some_glyphs.flat_map(glyph => glyph) }

// The spans are in order, each starts with a word, and all else before `end` is spaces.
spec fn skips_only_spaces(letters: [Char], spans: [Span], end: Int) -> Bool {
  last = spans.last()
    else return 0 <= end <= letters.size and every at in 0..end { letters[at] == ' ' }
  last.start < last.end <= end <= letters.size
    and letters[last.start] != ' '
    and (every at in last.end..end { letters[at] == ' ' })
    and skips_only_spaces(letters, spans[..spans.size - 1], last.start)
}

spec fn start_with(some_glyphs: [[Char]], letters: [Char]) -> Bool {
  some_glyphs.size == letters.size
    and every at, glyph in some_glyphs { is_glyph(glyph) and glyph[0] == letters[at] }
}

proof fn glyphs_start_with_letters(chars: [Char]) {
  claim start_with(glyphs(chars), chars.filter(char => columns(char) > 0))

  if not chars.is_empty() { glyphs_start_with_letters(chars[..chars.size - 1]) }
}

proof fn chars_of_join(texts: [Text], some_glyphs: [[Char]]) {
  require texts.map(text => chars_of(text)) == some_glyphs
  require texts.join("").size <= Size.max_items()
  claim is_utf8(texts.join("")) and chars_of(texts.join("")) == joined(some_glyphs)

  if texts.last() is some(last) {
    rest = texts[..texts.size - 1]
    chars_of_join(rest, some_glyphs[..rest.size])
  }
}

proof fn one_more_glyph(chars: [Char], glyph: [Char]) {
  require is_glyph(glyph)
  claim glyphs(chars + glyph) == glyphs(chars) + [glyph]
  claim total_columns(glyph) == columns(glyph[0])

  if glyph.size > 1 { one_more_glyph(chars, glyph[..glyph.size - 1]) }
}

proof fn glyphs_read_back(some_glyphs: [[Char]], letters: [Char]) {
  require start_with(some_glyphs, letters)
  claim glyphs(joined(some_glyphs)) == some_glyphs
  claim total_columns(joined(some_glyphs)) == total_columns(letters)
  claim every char in joined(some_glyphs) { not char.is_unsafe_to_print() }

  if some_glyphs.last() is some(last) {
    rest = some_glyphs[..some_glyphs.size - 1]
    glyphs_read_back(rest, letters[..rest.size])
    one_more_glyph(joined(rest), last)
    prove joined(some_glyphs) == joined(rest) + last
  }
}

proof fn line_of_glyphs(line: Str, some_glyphs: [[Char]], letters: [Char]) {
  require start_with(some_glyphs, letters), chars_of(line) == joined(some_glyphs)
  require not letters.is_empty() and letters[0] != ' '
  claim is_line(line, total_columns(letters)) and ink(line) == without_spaces(some_glyphs)

  glyphs_read_back(some_glyphs, letters)
}

proof fn spans_keep_ink(all: [[Char]], letters: [Char], spans: [Span], lines: [Text], end: Int) {
  require start_with(all, letters), skips_only_spaces(letters, spans, end), lines.size == spans.size
  require every i, span in spans {
    span.start < span.end <= all.size and ink(lines[i]) == without_spaces(all[span.start..span.end])
  }

  claim 0 <= end <= all.size and lines.flat_map(line => ink(line)) == without_spaces(all[..end])

  if spans.last() is some(last) {
    spans_keep_ink(all, letters, spans[..spans.size - 1], lines[..spans.size - 1], last.start)
    prove without_spaces(all[last.end..end]).is_empty()
  }
}

// The build works this out from Unicode's tables.
const space_is_one_column: Bool = columns(' ') == 1

proof fn width_of_spaces(count: Size) {
  require count <= Size.max_items()
  claim width_of(" ".repeat(count)) == count

  prove space_is_one_column

  if count > 0 {
    width_of_spaces(count - 1)
    prove " ".repeat(count) == " ".repeat(count - 1) + " "
    utf8_chars_join(" ".repeat(count - 1), " ")
    utf8_one(32)
  }
}

proof fn glyphs_add_up(first: [Char], second: [Char]) {
  require second.first() is some(char) and columns(char) > 0
  claim glyphs(first + second) == glyphs(first) + glyphs(second) and not glyphs(second).is_empty()

  rest = second[..second.size - 1]
  if not rest.is_empty() { glyphs_add_up(first, rest) }
}

pub proof fn ink_adds_up(first: Str, second: Str, both: Str) {
  require second.starts_with(" "), both == first + second
  claim ink(both) == ink(first) + ink(second)

  prove chars_of(both) == chars_of(first) + chars_of(second)

  glyphs_add_up(chars_of(first), chars_of(second))
}
