import ./samples { production }
import ./sizes { Production }

// The family of placeholder 0, if each placeholder can also vanish.
fn first_family(productions: [Production]) -> Family {
  plan = Plan.new(3, productions + List.filled_by(3, at => production(at, 0, [])))
  families = families_of(plan, plan.candidates)
  families.first_where(family => family.members.has(0)) else panic("each is in a family")
}

test "a period divides what each loop adds" {
  expect first_family([production(0, 4, [0]), production(0, 6, [0])]).period == 2
  expect first_family([production(0, 1, [1]), production(1, 2, [0])]).period == 3
  expect first_family([production(0, 4, [1])]).period == 0
}

test "what grows at the side of a loop counts too" {
  side = first_family([production(0, 0, [0, 1]), production(1, 5, [])])
  expect side.period == 5 and side.step_limit == 5
  expect first_family([production(0, 4, [0, 0]), production(0, 6, [])]).period == 2
  expect first_family([production(0, 0, [0, 1]), production(0, 5, [])]).period == 0
}
