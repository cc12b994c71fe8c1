// The episodes of a block, which are shot together.
import unicode
import ./parser { TitleLine }
import ./problem { Problem }

pub type EpisodeNumber = Int where 0 <= it <= 9999

pub fn parse_number(digits: Str) -> EpisodeNumber? {
  if digits.size > 4 { return none }
  EpisodeNumber.of(try digits.parse_digits(10))
}

// Returns the episode's number, and the line that gives it.
fn find_number(title_page: [TitleLine]) -> (EpisodeNumber, Size) {
  match title_page.filter(each => each.text.lower_ascii().starts_with("episode:")) {
    [] => fail Problem { message: "in a block, the title page needs a line such as Episode: 4" }
    [_, second, ..] => fail Problem.at(second.line, "the title page already has an Episode: line")
    [only] => {
      words = unicode.words(only.text["episode:".size..])
      number = parse_number(words.first() else "")
        else fail Problem.at(only.line, "give the episode one to four digits, as in Episode: 4")
      (number, only.line)
    }
  }
}
