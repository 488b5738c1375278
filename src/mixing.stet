// Moves adults between groups before they pair.
import random { Rng }
import ./pedigree { Person }

// Rates are whole numbers, so that whether they add up to more than everyone is never a matter of
// rounding.
const million = 1_000_000

pub type PerMillion = Size where it <= million

// Each adult who was born in group `from` has this chance of settling in group `to`.
pub data MixingRate { from: Size, to: Size, per_million: PerMillion }

pub type BadMixing =
  // A rate names this group, which doesn't exist.
  | unknown_group(group: Size)
  // The rates from this group add up to more than a million.
  | rates_too_high(group: Size)

BadMixing is Shown {
  fn text(self) -> Text {
    match self {
      :unknown_group(group) => "there's no group {group}"
      :rates_too_high(group) => "the mixing rates from group {group} add up to more than a million"
    }
  }
}

// Returns the adults who settle in each group. The adults are everyone from `first_adult` on, and
// each moves at most once.
pub fn settle(
  people: [Person],
  first_adult: Size,
  group_count: Size,
  rates: [MixingRate],
  edit rng: Rng,
) -> List<List<Size>> fails BadMixing {
  claim if succeeds { result.size == group_count }
  claim if succeeds {
    every ids in result {
      every id in ids { first_adult <= id < people.size }
    }
  }

  rates_from = rates_by_source(rates, group_count)
  var settled = List.filled(group_count, List<Size>())
  for adult in first_adult..people.size {
    home = people[adult].group
    group = destination(rates_from[home], rng.below(million)) else home
    settled[group].push(adult)
  }

  settled
}

fn rates_by_source(rates: [MixingRate], group_count: Size) -> List<List<MixingRate>>
    fails BadMixing {
  var rates_from = List.filled(group_count, List<MixingRate>())
  for rate in rates {
    if rate.from >= group_count { fail :unknown_group(rate.from) }
    if rate.to >= group_count { fail :unknown_group(rate.to) }
    rates_from[rate.from].push(rate)
  }

  for group, leaving in rates_from {
    if leaving.sum(rate => rate.per_million) > million { fail :rates_too_high(group) }
  }

  rates_from
}

// Each rate takes its own run of the million possible draws. The rest stay at home, and get none.
fn destination(leaving: [MixingRate], draw: Int) -> Size? {
  var taken = 0
  for rate in leaving {
    taken += rate.per_million
    if draw < taken { return rate.to }
  }

  none
}
