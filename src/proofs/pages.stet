part of pages

const more_is_one_line: Bool = wrap("(MORE)", Style.speaker.width) == ["(MORE)"]

proof fn more_fits() {
  claim is_line("(MORE)", Style.speaker.width)

  prove more_is_one_line
}
