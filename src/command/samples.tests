// Sample scripts that the tests of several subjects use.

// Scene 1 is a quick exchange, which has many lines and few bytes. Scene 2 is the opposite.
pub fn episode() -> Text {
  "INT. BUKA - DAY\n\n"
    + "ADE\nNo.\n\nBOLA\nYes.\n\n".repeat(9)
    + "EXT. Ọ̀YỌ́ ROAD - NIGHT\n\n"
    + "Ọ̀ṣọ́ ".repeat(60)
    + "\n\nINT. CAR - NIGHT\n\nRain.\n"
}

// The report on that script.
pub const scene_report = """
  Scene  Lines  Old    New  Change  Heading
  1         55  1/8      1    +7/8  INT. BUKA - DAY
  2          6  6/8    1/8    -5/8  EXT. Ọ̀YỌ́ ROAD - NIGHT
  3          4  1/8    1/8       0  INT. CAR - NIGHT
  Total     65    1  1 2/8    +2/8

  """

pub const exchange = "ADÉ\nWhere?\n\nBỌ́LÁ\nYaba.\n\nADÉ\nNo.\n\n"

pub fn bank_queue(customers: Size) -> Text {
  "INT. BANK - DAY\n\n" + List.filled_by(customers, at => "Customer {at + 1} waits.\n").join("")
}

// One scene, whose speech runs over the first page.
pub fn long_wait() -> Text {
  "{bank_queue(47)}\nBỌ́LÁ (V.O.)\nOne.\nTwo.\nThree.\n(sighs)\nFour.\nFive.\n\nCUT TO:\n"
}

pub const two_acts = """
  Title: Balogun Market
  Episode: 4

  INT. STALL - DAY

  The cash box is empty.

  ỌLÁDÚNNÍ
  Who locked up?

  ===

  # Act two

  EXT. ROAD - DAY

  Rain.

  ADÉ
  Me, Ma.

  ỌLÁDÚNNÍ
  When?

  She waits.

  """
