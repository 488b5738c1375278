import random
import ./samples { founder }

fn rate(from: Size, to: Size, per_million: PerMillion) -> MixingRate {
  MixingRate { from, to, per_million }
}

// Settles adults who were born in these groups, of which there are three.
fn settle_from(groups: [Size], rates: [MixingRate], seed: u64 = 1) -> List<List<Size>> {
  people = groups.map(group => Person { generation: 0, group, sex: :female, parents: none })
  var rng = random.new(seed)
  check_rates(rates, 3)
  settle(people, 0, 3, rates, [], edit rng)
}

test "with no rates, everyone stays" { expect settle_from([0, 2, 0], []) == [[0, 2], [], [1]] }

test "an adult moves only once, by the rates of the group that they were born in" {
  expect settle_from([0, 1, 2], [rate(0, 1, million), rate(1, 2, million)]) == [[], [0], [1, 2]]
}

test "each rate takes exactly its share of the draws" {
  leaving = [rate(0, 1, 0), rate(0, 2, 10), rate(0, 1, 5)]
  expect [0, 9, 10, 14, 15].map(draw => destination(leaving, draw)) == [2, 2, 1, 1, none]
}

test "adults move at about the given rates" {
  settled = settle_from(List.filled(10_000, 0), [rate(0, 1, 100_000), rate(0, 2, 500_000)])

  // That's four standard deviations on each side.
  expect 880 <= settled[1].size <= 1120 and 4800 <= settled[2].size <= 5200
}

type Group = Int where 0 <= it <= 2

test "every adult settles in exactly one group" (seed: u64, groups: List<Group>) {
  rates = [rate(0, 1, 300_000), rate(0, 2, 700_000), rate(1, 0, 500_000), rate(2, 2, 1)]
  settled = settle_from(groups.map(group => Size(group)), rates, seed)
  expect settled.flatten().sorted() == List.filled_by(groups.size, id => Size(id))
}

test "rates that make no sense are refused, even if nobody is there to move" {
  expect settle_from([], [rate(3, 0, 1)]) fails :unknown_group(3)
  expect settle_from([], [rate(0, 3, 0)]) fails :unknown_group(3)
  expect settle_from([], [rate(1, 0, 500_000), rate(1, 2, 500_001)]) fails :rates_too_high(1)
  expect settle_from([], [rate(0, 2, million), rate(1, 2, million)]) succeeds
}

test "adults in an order's couple settle nowhere" {
  people = List.filled(5, founder(:female))
  chosen = [0, 4].map(mother => Parents { mother, father: 1 })
  var rng = random.new(1)
  expect settle(people, 0, 2, [], chosen, edit rng) == [[2, 3], []]
  expect settle(people, 0, 2, [rate(0, 1, million)], chosen, edit rng) == [[], [2, 3]]
}
