import ../samples { Few }
import ./sets/extras { Target, just }
import ./sets/plain_runs { numbers_in }

type Change = push(Few, Few) | remove(u8) | set(u8, Few)

test "the total is the sum of the list, however that changes" (changes: [Change], count: Few) {
  scale = Scale.new(Target { least: 999, most: 999 })
  var items = List.filled(count, just(2)), tally = Tally.new(scale, items)
  for change in changes {
    match change {
      :push(a, b) => {
        item = scale.union([just(a), just(3 * b)])
        items.push(item)
        tally.push(item)
      }
      :remove(n) if items.size > 0 => {
        tally.swap_remove(n % items.size)
        _ = items.swap_remove(n % items.size)
      }
      :set(n, number) if items.size > 0 => {
        tally.set(n % items.size, just(number))
        items[n % items.size] = just(number)
      }
      :remove(_) | :set(_, _) => {}
    }

    var total = just(0)
    for item in items { total = scale.sum(total, item) }
    expect numbers_in(tally.total()) == numbers_in(total) and tally.size == items.size
  }
}
