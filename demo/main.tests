test "a quest runs from the rumor to the crown, and keys only unlock doors" (seed: Int, spare: u8) {
  var rng = random.new(seed)
  quest = quests().grow(3 + Int(spare), () => rng.next())
  for at, node in quest.nodes {
    expect quest.edges.any(edge => edge.to == at) == (node.label != "Hear the rumor")
    expect quest.edges.any(edge => edge.from == at) == (node.label != "Claim the crown")
  }

  for edge in quest.edges {
    if edge.label == "unlocks" { expect quest.nodes[edge.to].label.starts_with("Open the") }
  }
}
