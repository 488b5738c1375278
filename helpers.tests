// What the tests share that go through the exported calls, as a laboratory does.
import ./ancestors { Population }
import ./src/mixing { MixingRate }
import ./src/orders { Order, Parent }
import ./src/pedigree { Parents }
import ./src/setup { Setup }

// Returns founders who have one short chromosome. The even ids are women.
pub fn founded(founders: [Size], cousin_limit: Size = 1, seed: u64 = 1) -> Population {
  Population.new(Setup { founders, chromosome_lengths: [1000], cousin_limit, seed })
}

// The groups are 0 to 3 and 4 to 7, and the even ids are women. A copy gets about five crossovers.
pub fn two_groups(seed: u64, cousin_limit: Size = 1) -> Population {
  Population.new(Setup {
    founders: [4, 4],
    chromosome_lengths: [1000],
    cousin_limit,
    seed,
    crossover_spacing: 200,
  })
}

pub fn order(mother: Parent, father: Parent, group: Size, children: Size) -> Order {
  Order { mother, father, group, children }
}

pub fn named_order(mother: Size, father: Size, group: Size, children: Size) -> Order {
  order(:named(mother), :named(father), group, children)
}

pub fn everyone_moves(from: Size, to: Size) -> MixingRate {
  MixingRate { from, to, per_million: 1_000_000 }
}

// Returns the mother's id and the father's. It doesn't ask for `people`, which copies everyone.
pub fn parents_of(population: Population, id: Size) -> (Size, Size) {
  person = population.family_tree(id, 0)[0].person
  Parents { mother, father } = person.parents else panic("a child has parents")
  (mother, father)
}
