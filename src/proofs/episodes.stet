part of episodes

proof fn name_reads_back(episode: Int, number: [u8]) {
  require episode >= 0

  spec name = signed_decimal(episode) + [':'] + number
  claim episode_in(name) == episode and number_in(name) == number

  decimal_back(episode)
  prove name[decimal(episode).size] == ':'
  prove colon_in(name) == decimal(episode).size
  prove name[..colon_in(name)] == decimal(episode)
}

proof fn names_differ(block: [Episode]) {
  spec scenes = block.flat_map(episode => episode.scenes)
  claim every scene in scenes { is_from_own_episode(scene, block) }
  claim if block.all_distinct(episode => episode.number) {
    scenes.all_distinct(scene => scene.number)
  }

  if not block.is_empty() { names_differ(block[..block.size - 1]) }
}
