part of episodes

proof fn names_differ(block: [Episode]) {
  spec scenes = block.flat_map(episode => episode.scenes)
  claim every scene in scenes { is_from_own_episode(scene, block) }
  claim if block.all_distinct(episode => episode.number) {
    scenes.all_distinct(scene => scene.number)
  }

  if not block.is_empty() { names_differ(block[..block.size - 1]) }
}
