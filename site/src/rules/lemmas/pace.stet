// Why counting finds the median that sorting would.
part of pace

proof fn counts_find_its_place(steps: [Int], place: Int, step: Int) {
  spec sorted = steps.sorted()

  require 0 <= place < steps.size

  claim (steps.count(it => it < step) <= place) == (step <= sorted[place])
  claim (place < steps.count(it => it <= step)) == (sorted[place] <= step)

  counts_a_prefix(sorted, place, it => it < step)
  counts_a_prefix(sorted, place, it => it <= step)
}

// If those that pass all come first, the count says which they are.
proof fn counts_a_prefix(items: [Int], place: Int, passes: fn(Int) -> Bool) {
  require 0 <= place < items.size
  require every later in 0..items.size {
    every earlier in 0..later {
      if passes(items[later]) { passes(items[earlier]) }
    }
  }

  claim (place < items.count(passes)) == passes(items[place])

  cut = if passes(items[place]) { place + 1 } else { place }
  count_range(items[..cut], passes)
}
