// What one run measures, which is a single script or a block. The schedule and the report take both
// in the same way from here.
import ./episodes { Episode, EpisodeNumber }
import ./layout { Layout }
import ./lengths { SceneLength }
import ./pages { Page }

pub type Source = script(pages: List<Page>) | block(episodes: List<Episode>)

// `scenes` has all of the source's scenes, as the report and the schedule name them.
pub data Measured { source: Source, scenes: List<SceneLength> }

pub fn Measured.of_script(take layout: Layout) -> Measured {
  Layout { pages: laid_out, scenes } = take layout
  Measured { source: :script(laid_out), scenes }
}

pub fn Measured.of_block(take block: List<Episode>) -> Measured {
  scenes = episodes.all_scenes(block)
  Measured { source: :block(block), scenes }
}

// The episodes that a block's schedule may name. A single script's schedule names none.
pub fn Measured.episode_numbers(self) -> Set<EpisodeNumber>? {
  match @source {
    :script(_) => none
    :block(block) => Set.of(block.map(episode => episode.number))
  }
}
