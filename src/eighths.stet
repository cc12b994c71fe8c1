// Lengths in eighths of a page, which crews write as 3/8, 2 or 2 4/8, and never as a half.

pub fn format(eighths: Size) -> Text {
  pages = eighths / 8
  rest = eighths % 8
  if rest == 0 { "{pages}" } else if pages == 0 { "{rest}/8" } else { "{pages} {rest}/8" }
}
