// A network of comparisons is right if, for any limit, it puts the numbers that are below the limit
// first. So these proofs count those numbers, and don't follow where each one goes.

part of lanes

type Limit = Int where 0 <= it <= 1 << 32

spec fn has_first_below(lanes: Lanes, limit: Limit, count: Int) -> Bool {
  every lane in 0..16 { (lanes[lane] < limit) == (lane < count) }
}

spec fn lane_count(layers: Layers, lane: Lane16, limit: Limit) -> Int {
  Int(layers[0][lane] < limit)
    + Int(layers[1][lane] < limit)
    + Int(layers[2][lane] < limit)
    + Int(layers[3][lane] < limit)
}

// How many numbers in the first `width` lanes are below the limit.
spec fn count_below(layers: Layers, width: Int, limit: Limit) -> Int {
  require 0 <= width <= 16
  claim 0 <= result <= 4 * width

  if width == 0 { return 0 }
  count_below(layers, width - 1, limit) + lane_count(layers, width - 1, limit)
}

proof fn merge_counts(a: Lanes, b: Lanes, limit: Limit, in_a: Int, in_b: Int) {
  require 0 <= in_a <= 64, has_first_below(a, limit, in_a)
  require 0 <= in_b <= 64, has_first_below(b, limit, in_b)
  claim has_first_below(merge(a, b), limit, in_a + in_b)
}

// Whether the run of 8 in two lanes has `count` numbers below the limit, and has them first.
spec fn pair_has_first_below(layers: Layers, first: Int, limit: Limit, count: Int) -> Bool {
  require 0 <= first <= 14

  every depth in 0..4 {
    (layers[depth][first] < limit) == (depth < count)
      and (layers[depth][first + 1] < limit) == (4 + depth < count)
  }
}

proof fn pair_counts(list: Shortlist, pair: Int, limit: Limit) {
  spec count =
    lane_count(list.layers, 2 * pair, limit) + lane_count(list.layers, 2 * pair + 1, limit)

  require 0 <= pair < 8

  claim pair_has_first_below(sort_pairs(list.layers), 2 * pair, limit, count) by { cases pair }
}

proof fn four_counts(eights: Layers, four: Int, limit: Limit, in_a: Int, in_b: Int) {
  require 0 <= four < 4
  require 0 <= in_a <= 8, pair_has_first_below(eights, 4 * four, limit, in_a)
  require 0 <= in_b <= 8, pair_has_first_below(eights, 4 * four + 2, limit, in_b)
  claim has_first_below(run_at(sort_fours(eights), 4 * four), limit, in_a + in_b) by { cases four }
}

proof fn run_counts(list: Shortlist, four: Int, limit: Limit) {
  spec layers = list.layers
  spec first = 4 * four
  spec count = count_below(layers, first + 4, limit) - count_below(layers, first, limit)

  require 0 <= four < 4

  claim count >= 0 and has_first_below(run_at(sort_fours(sort_pairs(layers)), first), limit, count)

  in_a = lane_count(layers, first, limit) + lane_count(layers, first + 1, limit)
  in_b = lane_count(layers, first + 2, limit) + lane_count(layers, first + 3, limit)
  pair_counts(list, 2 * four, limit)
  pair_counts(list, 2 * four + 1, limit)
  four_counts(sort_pairs(layers), four, limit, in_a, in_b)
}

proof fn network_counts(list: Shortlist, limit: Limit) {
  spec runs = sort_fours(sort_pairs(list.layers))
  spec low = merge(run_at(runs, 0), run_at(runs, 4))
  spec high = merge(run_at(runs, 8), run_at(runs, 12))

  claim has_first_below(merge(low, high), limit, count_below(list.layers, 16, limit))

  run_counts(list, 0, limit)
  run_counts(list, 1, limit)
  run_counts(list, 2, limit)
  run_counts(list, 3, limit)
  a = count_below(list.layers, 4, limit)
  b = count_below(list.layers, 8, limit)
  c = count_below(list.layers, 12, limit)
  d = count_below(list.layers, 16, limit)
  merge_counts(run_at(runs, 0), run_at(runs, 4), limit, a, b - a)
  merge_counts(run_at(runs, 8), run_at(runs, 12), limit, c - b, d - c)
}

// Raising the limit past a number adds its copies to the count.
proof fn count_steps(list: Shortlist, width: Int, number: u32) {
  spec copies =
    count_below(list.layers, width, number + 1) - count_below(list.layers, width, number)

  require 0 <= width <= 16, list.has_no_repeats()

  claim copies >= 0 and (copies <= 1 or number == blank)
  claim (copies > 0) == any lane in 0..width { is_in_lane(list.layers, lane, number) }

  unfold list.has_no_repeats()
  if width > 0 { count_steps(list, width - 1, number) }
}

proof fn counts_settle_the_least(list: Shortlist, least: Lanes) {
  require list.has_no_repeats()
  require every limit: Limit {
    has_first_below(least, limit, count_below(list.layers, 16, limit))
  }

  claim list.starts_with(least)

  prove every lane in 0..16 { list.has(least[lane]) } by { count_settles(list, least, least[lane]) }
  prove every lane in 0..16 {
    every before in 0..lane { least[before] < least[lane] or least[lane] == blank }
  } by {
    count_settles(list, least, least[lane])
  }

  prove every number: u32 {
    if list.has(number) {
      number > least[15] or any lane in 0..16 { least[lane] == number }
    }
  } by {
    count_settles(list, least, number)
  }
}

proof fn count_settles(list: Shortlist, least: Lanes, number: u32) {
  spec below = count_below(list.layers, 16, number)
  spec through = count_below(list.layers, 16, number + 1)

  require list.has_no_repeats()
  require has_first_below(least, number, below), has_first_below(least, number + 1, through)

  claim if list.has(number) { number > least[15] or below < 16 and least[below] == number }
  claim every lane in 0..16 {
    if least[lane] == number { list.has(number) and (number == blank or lane == below) }
  }

  claim every lane in 0..16 { (least[lane] < number) == (lane < below) }

  count_steps(list, 16, number)
}

// Whether one lane of `after` has the four least of `before`'s numbers and a new one.
spec fn is_inserted(before: Layers, numbers: Lanes, after: Layers, lane: Lane16) -> Bool {
  after[0][lane] == min(before[0][lane], numbers[lane])
    and after[1][lane] == min(before[1][lane], max(before[0][lane], numbers[lane]))
    and after[2][lane] == min(before[2][lane], max(before[1][lane], numbers[lane]))
    and after[3][lane] == min(before[3][lane], max(before[2][lane], numbers[lane]))
}

proof fn insertion_keeps_numbers(before: Shortlist, numbers: Lanes, after: Shortlist) {
  require every lane in 0..16 { is_inserted(before.layers, numbers, after.layers, lane) }
  claim every number: u32 {
    if after.has(number) {
      before.has(number) or any lane in 0..16 { numbers[lane] == number }
    }
  }

  claim every number: u32 {
    if before.accounts_for(number) { after.accounts_for(number) }
  }

  claim every lane in 0..16 { after.accounts_for(numbers[lane]) }
  claim if before.has_no_repeats() and before.lacks(numbers) { after.has_no_repeats() }
}
