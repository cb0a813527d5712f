test "a quest runs from the rumor to the crown, and keys only unlock doors" (seed: Int, spare: u8) {
  var rng = random.new(seed)
  quest = quests().grow(3 + Int(spare), () => rng.next())
  for at, node in quest.nodes {
    expect quest.edges.any(edge => edge.to == at) == (node.label != "Hear the rumor")
    expect quest.edges.any(edge => edge.from == at) == (node.label != "Claim the crown")
  }

  for edge in quest.edges {
    if edge.label == "unlocks" { expect quest.nodes[edge.to].label.starts_with("Open the") }
  }
}

test "a least size up to the smallest changes nothing" {
  var first = random.new(7), second = random.new(7)
  quest = quests().grow_between(each(Int.min_value(), -1, 0, 3), 12, () => first.next())
  expect quest == quests().grow(12, () => second.next())

  // This is what seed 7 gave before there was a least size.
  expect quest.history.map(step => step.rule).join(", ")
    == "lock and key, ambush, direct, direct, detour, direct, two ways, lock and key, ferry, "
      + "free the prisoner, open the crypt, answer the sphinx"
}

fn sizes_between(least_size: Int, budget: Int) -> List<Size> {
  grammar = quests()
  List.filled_by(200, seed => {
    var rng = random.new(seed)
    grammar.grow_between(least_size, budget, () => rng.next()).nodes.size
  })
}

test "a quest has a size in its range" {
  expect sizes_between(30, 30).all(size => size == 30)
  sizes = sizes_between(80, 100)
  expect sizes.all(size => 80 <= size <= 100) and Set.of(sizes).size > 1
}

// The scenes that turn up for any of 200 seeds.
fn scenes_without(names: [Text], least_size: Int?, budget: Int) -> Set<Text> {
  grammar = quests()
  var scenes = Set<Text>()
  for seed in 0..200 {
    var rng = random.new(seed)
    quest = match least_size {
      some(least) => grammar.without(names).grow_between(least, budget, () => rng.next())
      none => grammar.without(names).grow(budget, () => rng.next())
    }

    expect (least_size else 0) <= quest.nodes.size <= budget
    expect not quest.history.any(step => names.has(step.rule))
    scenes.extend(quest.nodes.map(node => node.label))
  }

  scenes
}

test "a desert has no river and no warden" {
  scenes = scenes_without(["ferry", "ambush"], none, 30)
  missing = scenes_without([], none, 30).difference(scenes)
  expect missing.keys().sorted() == ["Cross the river", "Defeat the warden", "Open the vault"]
}

test "a long quest without the wolves still has the other tasks" {
  scenes = scenes_without(["track the wolves"], 80, 100)
  expect not scenes.has("Track the wolves")
  expect scenes.has("Answer the sphinx") and scenes.has("Free the prisoner")
}

test "an empty list changes nothing" {
  var first = random.new(7), second = random.new(7)
  quest = quests().without([]).grow(12, () => first.next())
  expect quest == quests().grow(12, () => second.next())
}

test "an empty list changes nothing within a range" {
  var first = random.new(7), second = random.new(7)
  quest = quests().without([]).grow_between(18, 20, () => first.next())
  expect quest == quests().grow_between(18, 20, () => second.next())
}

test "a quest with no vaults has no keys" {
  scenes = scenes_without(["ambush", "open the crypt"], each(none, some(25)), 30)
  expect not scenes.has("Take the key") and scenes.has("Storm the gate")
}

test "the only rule with an edge that another hands on can be left out" {
  expect not scenes_without(["lock and key"], none, 30).has("Take the key")
}
