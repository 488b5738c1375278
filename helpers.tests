// What the tests share that go through the exported calls, as a laboratory does.
import ./ancestors { Population }
import ./src/mixing { MixingRate }
import ./src/orders { Order, Parent }
import ./src/pedigree { Parents }
import ./src/setup { Setup }

// Returns founders who have one short chromosome. The even ids are women.
pub fn founded(founders: [Size], cousin_limit: Size = 1, seed: u64 = 1) -> Population {
  Population.new(Setup { founders, chromosome_lengths: [1000], cousin_limit, seed })
}

// Returns founders with so few positions that a test can look at each, and with many crossovers.
pub fn tiny(founders: [Size], cousin_limit: Size = 0, seed: u64 = 1) -> Population {
  Population.new(Setup {
    founders,
    chromosome_lengths: [12, 5, 1],
    cousin_limit,
    seed,
    crossover_spacing: 4,
  })
}

// The groups are 0 to 3 and 4 to 7, and the even ids are women. A copy gets about five crossovers.
pub fn two_groups(seed: u64, cousin_limit: Size = 1) -> Population {
  Population.new(Setup {
    founders: [4, 4],
    chromosome_lengths: [1000],
    cousin_limit,
    seed,
    crossover_spacing: 200,
  })
}

// 8 is a half sister of the siblings 11 and 12. 9 and 10 are siblings, and 13 is an only child.
pub fn with_half_siblings(seed: u64) -> Population {
  var population = two_groups(seed)
  _ = population.breed_with_orders([3, 3], [], [named_order(0, 5, 1, 2), named_order(0, 1, 0, 1)])
  population
}

pub fn order(mother: Parent, father: Parent, group: Size, children: Size) -> Order {
  Order { mother, father, group, children }
}

pub fn named_order(mother: Size, father: Size, group: Size, children: Size) -> Order {
  order(:named(mother), :named(father), group, children)
}

pub fn everyone_moves(from: Size, to: Size) -> MixingRate {
  MixingRate { from, to, per_million: 1_000_000 }
}

// Returns the mother's id and the father's. It doesn't ask for `people`, which copies everyone.
pub fn parents_of(population: Population, id: Size) -> (Size, Size) {
  person = population.family_tree(id, 0)[0].person
  Parents { mother, father } = person.parents else panic("a child has parents")
  (mother, father)
}
