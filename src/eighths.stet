// Lengths in eighths of a page, which crews write as 3/8, 2 or 2 4/8, and never as a half.

pub spec fn written(eighths: Int) -> [u8] {
  fraction = signed_decimal(eighths % 8) + "/8"
  if 0 < eighths < 8 { return fraction }
  signed_decimal(eighths / 8) + if eighths % 8 == 0 { [] } else { [' '] + fraction }
}

pub fn format(eighths: Size) -> Text {
  claim result == written(eighths)

  pages = eighths / 8
  rest = eighths % 8
  if rest == 0 { "{pages}" } else if pages == 0 { "{rest}/8" } else { "{pages} {rest}/8" }
}

// Reads what `format` writes, and also a length such as 36/8.
pub fn parse(text: Str) -> Size? {
  match text.words().list() {
    [only] => if only.has('/') { parse_fraction(only) } else { parse_pages(only) }
    [pages, fraction] => {
      rest = try parse_fraction(fraction)
      if rest < 8 { Size.of((try parse_pages(pages)) + rest) } else { none }
    }
    else => none
  }
}

fn parse_pages(text: Str) -> Size? { Size.of((try parse_count(text)) * 8) }
fn parse_fraction(text: Str) -> Size? { parse_count(try text.strip_suffix("/8")) }
fn parse_count(text: Str) -> Size? { Size.of(try text.parse_digits(10)) }
