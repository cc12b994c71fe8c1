expect wrap("one two three", 7) == ["one two", "three"]
expect wrap("one two three", 6) == ["one", "two", "three"]
expect wrap("  a  b    c ", 5) == ["a  b", "c"]
expect wrap("a nooooooo b", 5) == ["a", "noooo", "ooo b"]
expect wrap("日本語", 5) == ["日本", "語"]
expect wrap("a\x1b\u{202e}b", 2) == ["ab"]
expect wrap(" \u{301}\u{200b}", 5) == []

test "a name is as wide however its tone marks were typed" {
  name = each(unicode.nfc("Ọ̀ṣọ́"), unicode.nfd("Ọ̀ṣọ́"))
  expect wrap("{name} {name}", 7) == ["{name} {name}"]
  expect wrap("{name} {name}", 6) == [name, name]
}

test "every combining diacritic stays with its letter, and takes no column" {
  for code in 0x300..0x370 {
    accent = Char.of(u32(code)) else panic("these are all characters")
    expect wrap("ab{accent}c", 2) == ["ab{accent}", "c"]
  }
}

table Key | text: Str {
  letter  | "a"
  word    | "bcd"
  dotted  | "\u{1ecd}"
  space   | " "
  tone    | "\u{301}"
  dot     | "\u{323}"
}

type SmallWidth = Int where 2 <= it <= 9

fn typed(keys: [Key]) -> Text { keys.map(key => key.text).join("") }
fn without_accents(text: Str) -> Text { text.replace("\u{301}", "").replace("\u{323}", "") }

test "accents never change where a line wraps" (keys: List<Key>, width: SmallWidth) {
  text = typed(keys)
  expect wrap(text, width).map(line => without_accents(line)) == wrap(without_accents(text), width)
}

// Tries every place to end each line, from the longest down.
fn model(text: Str, width: Int) -> List<Text> {
  var lines = List<Text>(), rest = text.trim().char_list()
  while not rest.is_empty() {
    var size = min(width, rest.size)
    while size > 0 and size < rest.size and rest[size] != ' ' { size -= 1 }
    if size == 0 { size = width }
    lines.push(rest[..size].map(char => "{char}").join("").trim())
    rest = rest[size..].map(char => "{char}").join("").trim().char_list()
  }

  lines
}

test "it fills lines as a plain model does" (keys: List<Key>, width: SmallWidth) {
  text = without_accents(typed(keys))
  expect wrap(text, width) == model(text, width)
}
