// The episodes of a block, which are shot together.
import unicode
import ./layout { lay_out }
import ./lengths { SceneLength }
import ./pages { Page }
import ./parser { Script, TitleLine }
import ./problem { Problem }

pub type EpisodeNumber = Int where 0 <= it <= 9999

pub fn parse_number(digits: Str) -> EpisodeNumber? {
  if digits.size > 4 { return none }
  EpisodeNumber.of(try digits.parse_digits(10))
}

// Returns the episode's number, and the line that gives it.
fn find_number(title_page: [TitleLine]) -> (EpisodeNumber, Size) {
  match title_page.filter(each => each.text.lower_ascii().starts_with("episode:")) {
    [] => fail Problem { message: "in a block, the title page needs a line such as Episode: 4" }
    [_, second, ..] => fail Problem.at(second.line, "the title page already has an Episode: line")
    [only] => {
      words = unicode.words(only.text["episode:".size..])
      number = parse_number(words.first() else "")
        else fail Problem.at(only.line, "give the episode one to four digits, as in Episode: 4")
      (number, only.line)
    }
  }
}

// How a block's report and its schedule name a scene, as in 4:12A.
pub fn scene_name(episode: EpisodeNumber, number: Str) -> Text { "{episode}:{number}" }

pub type Episode {
  pub readonly number: EpisodeNumber,
  pub readonly line: Size,  // Where the number is in the script's file.
  pub readonly pages: List<Page>,
  pub readonly scenes: List<SceneLength>,  // Their numbers have the episode's in front.
}

pub fn Episode.of(script: Script) -> Episode {
  (number, line) = find_number(script.title_page)
  alone = lay_out(script)
  scenes =
    alone.scenes.map(scene => SceneLength { ..scene, number: scene_name(number, scene.number) })
  Episode { number, line, pages: alone.pages, scenes }
}

pub fn all_scenes(block: [Episode]) -> List<SceneLength> {
  block.flat_map(episode => episode.scenes)
}
