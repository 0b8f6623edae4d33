// Why counting finds the median that sorting would.
part of pace

proof fn counts_find_its_place(steps: [Int], place: Int, step: Int) {
  spec sorted = steps.sorted()

  require 0 <= place < steps.size

  claim (steps.count(it => it < step) <= place) == (step <= sorted[place])
  claim (place < steps.count(it => it <= step)) == (sorted[place] <= step)

  counts_alike(sorted, steps, it => it < step)
  counts_alike(sorted, steps, it => it <= step)
  counts_a_prefix(sorted, place, it => it < step)
  counts_a_prefix(sorted, place, it => it <= step)
}

proof fn counts_alike(a: [Int], b: [Int], passes: fn(Int) -> Bool) {
  require is_permutation(a, b)
  claim a.count(passes) == b.count(passes)

  permutation_filter(a, b, passes)
  permutation_size(a.filter(passes), b.filter(passes))
}

// If those that pass all come first, the count says which they are.
proof fn counts_a_prefix(items: [Int], place: Int, passes: fn(Int) -> Bool) {
  require 0 <= place < items.size
  require every later in 0..items.size {
    every earlier in 0..later {
      if passes(items[later]) { passes(items[earlier]) }
    }
  }

  claim (place < items.count(passes)) == passes(items[place])

  cut = if passes(items[place]) { place + 1 } else { place }
  prove items == items[..cut] + items[cut..]
  count_join(items[..cut], items[cut..], passes)
  count_range(items[..cut], passes)
  count_range(items[cut..], passes)
}
