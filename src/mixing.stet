// Moves adults between groups before they pair.
import random { Rng }
import ./orders { chosen_adults, is_chosen }
import ./pedigree { Parents, Person, is_adult }

// Rates are whole numbers, so that whether they add up to more than everyone is never a matter of
// rounding.
const million = 1_000_000

pub type PerMillion = Size where it <= million

// Each adult who was born in group `from` has this chance of settling in group `to`.
pub data MixingRate { from: Size, to: Size, per_million: PerMillion }

pub type BadMixing =
  // A rate names this group, which doesn't exist.
  | unknown_group(group: Size)
  // The rates from this group add up to more than a million.
  | rates_too_high(group: Size)

BadMixing is Shown {
  fn text(self) -> Text {
    match self {
      :unknown_group(group) => "there's no group {group}"
      :rates_too_high(group) => "the mixing rates from group {group} add up to more than a million"
    }
  }
}

// The rates name only groups that exist, and those from one group add up to at most a million.
pub spec fn are_valid_rates(rates: [MixingRate], group_count: Int) -> Bool {
  every rate in rates { rate.from < group_count and rate.to < group_count }
    and every group in 0..group_count { total_from(rates, group) <= 1_000_000 }
}

spec fn total_from(rates: [MixingRate], group: Int) -> Int {
  rates.filter(rate => rate.from == group).sum(rate => rate.per_million)
}

// The rates give someone who was born in `home` some chance of settling in `group`.
pub spec fn may_settle(rates: [MixingRate], home: Int, group: Int) -> Bool {
  (group == home and total_from(rates, home) < 1_000_000) or any rate in rates {
    rate.from == home and rate.to == group and rate.per_million > 0
  }
}

// Nobody is in two groups, or in one group twice.
pub spec fn are_listed_once(settled: [List<Size>]) -> Bool {
  every group, ids in settled {
    ids.all_distinct(id => id) and every other in 0..group {
      every id in ids { not settled[other].has(id) }
    }
  }
}

// Each adult who is in no order's couple is in exactly one group, which the rates allow, and nobody
// else is in any.
pub spec fn is_settlement(
  settled: [List<Size>],
  people: [Person],
  first_adult: Int,
  rates: [MixingRate],
  chosen: [Parents],
) -> Bool {
  are_listed_once(settled)
    and every adult in first_adult..people.size {
      is_chosen(chosen, adult) or any ids in settled { ids.has(adult) }
    }
    and every group, ids in settled {
      every id in ids {
        is_adult(people, first_adult, id)
          and not is_chosen(chosen, id)
          and may_settle(rates, people[id].group, group)
      }
    }
}

pub fn check_rates(rates: [MixingRate], group_count: Size) fails BadMixing {
  claim never panics
  claim succeeds == are_valid_rates(rates, group_count)

  for rate in rates {
    if rate.from >= group_count { fail :unknown_group(rate.from) }
    if rate.to >= group_count { fail :unknown_group(rate.to) }
  }

  for group, leaving in rates_by_source(rates, group_count) {
    if leaving.sum(rate => i128(rate.per_million)) > million { fail :rates_too_high(group) }
  }
}

// Returns the adults who settle in each group. Each moves at most once. Those in `chosen`, the
// orders' couples, are left out.
pub fn settle(
  people: [Person],
  first_adult: Size,
  group_count: Size,
  rates: [MixingRate],
  chosen: [Parents],
  edit rng: Rng,
) -> List<List<Size>> {
  proved require every person in people { person.group < group_count }
  proved require are_valid_rates(rates, group_count)
  claim never panics
  claim result.size == group_count and is_settlement(result, people, first_adult, rates, chosen)

  rates_from = rates_by_source(rates, group_count)
  taken = chosen_adults(chosen)
  var settled = List.filled(group_count, List<Size>())
  for adult in first_adult..people.size {
    invariant are_listed_once(settled)
    invariant every group, ids in settled {
      every id in ids {
        first_adult <= id < adult
          and not is_chosen(chosen, id)
          and may_settle(rates, people[id].group, group)
      }
    }

    invariant every done in first_adult..adult {
      is_chosen(chosen, done) or any ids in settled { ids.has(done) }
    }

    if taken.has(adult) { continue }

    // A number is drawn even for an adult whom no rate can move. Skipping it would shift all the
    // later ones, and so change what recorded seeds give.
    home = people[adult].group
    group = destination(rates_from[home], rng.below(million)) else home
    settled[group].push(adult)
  }

  settled
}

fn rates_by_source(rates: [MixingRate], group_count: Size) -> List<List<MixingRate>> {
  proved require every rate in rates { rate.from < group_count }
  claim result.size == group_count
    and every group, leaving in result { leaving == rates.filter(rate => rate.from == group) }

  var rates_from = List.filled(group_count, List<MixingRate>())
  for i, rate in rates {
    invariant every group, leaving in rates_from {
      leaving == rates[..i].filter(each => each.from == group)
    }

    rates_from[rate.from].push(rate)
  }

  rates_from
}

// Each rate takes its own run of the million possible draws. The rest stay at home, and get none.
fn destination(leaving: [MixingRate], draw: Int) -> Size? {
  proved require 0 <= draw < million
  claim (result is none) == (draw >= leaving.sum(rate => rate.per_million))
  claim if result is some(group) {
    any rate in leaving { rate.to == group and rate.per_million > 0 }
  }

  var taken = 0
  for rate in leaving {
    taken += rate.per_million
    if draw < taken { return rate.to }
  }

  none
}
