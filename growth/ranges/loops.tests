import ../samples { production }
import ../sizes { Production }

// The loop of placeholder 0, if each placeholder can also vanish.
fn first_loop(productions: [Production]) -> i128? {
  plan = Plan.new(3, productions + List.filled_by(3, at => production(at, 0, [])))
  families = plan.leads(plan.candidates).strongly_connected_components()
  shortest_loop(plan, plan.candidates, families, 0, placeholder => {
    own = productions.filter(each => each.placeholder == placeholder and each.nodes > 0)
    own.map(each => i128(each.nodes)).min()
  })
}

test "the shortest loop that adds nodes is found" {
  expect first_loop([production(0, 6, [0]), production(0, 4, [0]), production(0, 0, [0])]) == 4
  expect first_loop([production(0, 1, [1]), production(1, 2, [0])]) == 3
  expect first_loop([production(0, 0, [1]), production(1, 0, [0]), production(1, 7, [1])]) == 7
  expect first_loop([production(0, 4, [1]), production(1, 4, [1])]) is none
}

test "what grows at the side of a loop counts too" {
  expect first_loop([production(0, 0, [0, 1]), production(1, 5, [])]) == 5
  expect first_loop([production(0, 0, [0, 0]), production(0, 6, [])]) == 6
  expect first_loop([production(0, 0, [0, 1]), production(0, 5, [])]) is none
}
