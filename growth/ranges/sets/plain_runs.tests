// Random runs, and a plain model of the numbers in them.
import random { Rng }
import ./run { Run, block }

// Its blocks are more than `longest_step` apart.
pub fn random_run(edit rng: Rng, longest_step: Int) -> Run {
  (first, width) = (rng.below(60), rng.below(2) * rng.below(4))
  if rng.chance(0.3) { return block(first, width + rng.below(2) * rng.below(50)) }
  stride = width + longest_step + 1 + rng.below(if rng.chance(0.8) { 6 } else { 60 })
  Run { first, last: first + stride * (1 + rng.below(400 / stride)), stride, width }
}

// The numbers in some runs, in order, with the steps of up to `longest_step` filled in.
pub fn numbers_in(runs: [Run], longest_step: Int = 1) -> List<Int> {
  var listed = Set<Int>()
  for run in runs {
    for start in Int(run.first)..=Int(run.last) by max(Int(run.stride), 1) {
      for number in start..=start + Int(run.width) { listed.add(number) }
    }
  }

  var numbers = List<Int>()
  for next in listed.keys().sorted() {
    from = if numbers.last() is some(last) and next - last <= longest_step {
      last + 1
    } else {
      next
    }

    for number in from..=next { numbers.push(number) }
  }

  numbers
}
