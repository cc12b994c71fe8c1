// The episodes of a block, which are shot together.
part proofs/episodes

import unicode
import ./layout { Layout, lay_out }
import ./lengths { SceneLength }
import ./pages { Page }
import ./parser { Script, TitleLine }
import ./problem { Problem }

pub type EpisodeNumber = Int where 0 <= it <= 9999

pub fn parse_number(digits: Str) -> EpisodeNumber? {
  if digits.size > 4 { return none }
  EpisodeNumber.of(try digits.parse_digits(10))
}

// Returns the episode's number, and the line that gives it.
fn find_number(title_page: [TitleLine]) -> (EpisodeNumber, Size) {
  match title_page.filter(each => each.text.lower_ascii().starts_with("episode:")) {
    [] => fail Problem { message: "in a block, the title page needs a line such as Episode: 4" }
    [_, second, ..] => fail Problem.at(second.line, "the title page already has an Episode: line")
    [only] => {
      words = unicode.words(only.text["episode:".size..])
      number = parse_number(words.first() else "")
        else fail Problem.at(only.line, "give the episode one to four digits, as in Episode: 4")
      (number, only.line)
    }
  }
}

// How a block's report and its schedule name a scene, as in 4:12A.
pub fn scene_name(episode: EpisodeNumber, number: Str) -> Text {
  // The name gives back both its parts, so it can't be taken for any other scene's.
  claim episode_in(result) == episode and number_in(result) == number

  "{episode}:{number}"
}

spec fn colon_in(name: [u8]) -> Int { name.find_where(byte => byte == ':') else name.size }
spec fn episode_in(name: [u8]) -> Int { value_of_digits(name[..colon_in(name)], 10) }
spec fn number_in(name: [u8]) -> [u8] { name[min(colon_in(name) + 1, name.size)..] }

pub type Episode {
  pub readonly number: EpisodeNumber,
  pub readonly line: Size,  // Where the number is in the script's file.
  pub readonly pages: List<Page>,
  pub readonly scenes: List<SceneLength>,  // Their numbers have the episode's in front.
}
  claim every scene in @scenes { episode_in(scene.number) == @number }
  claim @scenes.all_distinct(scene => scene.number)

pub fn Episode.of(script: Script) -> Episode {
  proved require script.scenes.all_distinct(scene => scene.number)

  // **An episode has exactly the pages and scene lengths that its script has alone.**
  claim if succeeds {
    any lay_out(given) returned alone { given == script and has_layout(result, alone) }
  }

  (number, line) = find_number(script.title_page)
  alone = lay_out(script)
  scenes =
    alone.scenes.map(scene => SceneLength { ..scene, number: scene_name(number, scene.number) })
  Episode { number, line, pages: alone.pages, scenes }
}

spec fn has_layout(episode: Episode, alone: Layout) -> Bool {
  episode.pages == alone.pages
    and episode.scenes.size == alone.scenes.size
    and every at, scene in episode.scenes {
      number_in(scene.number) == alone.scenes[at].number
        and scene == SceneLength { ..alone.scenes[at], number: scene.number }
    }
}

pub fn all_scenes(block: [Episode]) -> List<SceneLength> {
  // **Each scene is from the episode that its name gives, and no two share a name.** So a day's
  // total can only take a scene from its own episode.
  claim every scene in result { is_from_own_episode(scene, block) }
  claim if block.all_distinct(episode => episode.number) {
    result.all_distinct(scene => scene.number)
  }

  proof names_differ(block)
  block.flat_map(episode => episode.scenes)
}

spec fn is_from_own_episode(scene: SceneLength, block: [Episode]) -> Bool {
  any episode in block {
    episode.number == episode_in(scene.number) and episode.scenes.has(scene)
  }
}
