// Tests founding, breeding without orders, and the calls that read genomes and family trees.
import ./helpers { everyone_moves, founded, parents_of, tiny }
import ./src/genome { Length }
import ./src/pedigree { Parents }
import ./src/plain { all_lines, share_ancestor, spell_out }
import ./src/samples { Few, segment }
import ./src/segments { Origin, Segment, Side }

test "founders are numbered group by group, women and men in turn" {
  people = tiny([3, 0, 1]).people()
  expect people.map(person => person.group) == [0, 0, 0, 2]
  expect people.map(person => person.sex) == [:female, :male, :female, :male]
  expect people.all(person => person.generation == 0 and person.parents is none)
}

test "a founder's segments are labeled with their own id" {
  pair = tiny([2, 2]).genome(3)[1]
  expect spell_out(pair.maternal) == List.filled(5, Origin { founder: 3, side: :maternal })
  expect spell_out(pair.paternal) == List.filled(5, Origin { founder: 3, side: :paternal })
}

test "an unknown person is refused" {
  population = tiny([2])
  expect population.genome(2) fails UnknownPerson { id: 2 }
  expect population.family_tree(2, 1) fails UnknownPerson { id: 2 }
  expect population.ancestry(2) fails UnknownPerson { id: 2 }
  expect population.shared_segments(2, 0) fails UnknownPerson { id: 2 }
  expect population.shared_segments(0, 3) fails UnknownPerson { id: 3 }
  expect population.nearest_shared_ancestors(2, 3, 1) fails UnknownPerson { id: 2 }
  expect population.nearest_shared_ancestors(0, 3, 1) fails UnknownPerson { id: 3 }
}

fn with_lengths(chromosome_lengths: [Length]) -> Population {
  Population.new(Setup { founders: [2], chromosome_lengths, cousin_limit: 0, seed: 1 })
}

test "a genome has to have a chromosome, and a length that can be counted" {
  expect with_lengths([]) fails :no_chromosomes
  expect with_lengths([1 << 54, 1 << 54]) succeeds
  expect with_lengths([1 << 55, 1]) fails :genome_too_long
  expect with_lengths(List.filled(300, 1 << 56)) fails :genome_too_long
}

test "a setup may have no groups" {
  var population = founded([])
  expect population.people() == []
  expect population.breed([], []) == []
  expect population.breed([1], []) fails :wrong_group_count(0, 1)
  expect population.genome(0) fails UnknownPerson { id: 0 }
}

test "children are born in the numbers asked for, to couples of their own group" {
  var population = tiny([2, 2, 1])
  expect population.breed([1, 2, 0], []) == [5, 6, 7]
  expect population.people()[5..] == [
    Person { generation: 1, group: 0, sex: :female, parents: Parents { mother: 0, father: 1 } },
    Person { generation: 1, group: 1, sex: :male, parents: Parents { mother: 2, father: 3 } },
    Person { generation: 1, group: 1, sex: :female, parents: Parents { mother: 2, father: 3 } },
  ]
}

test "children have to be given for each group" {
  var population = tiny([2, 2])
  expect population.breed([1], []) fails :wrong_group_count(2, 1)
  expect population.breed([1, 1, 1], []) fails :wrong_group_count(2, 3)
}

test "a group with no founders can be settled from the others" {
  // Group 0 has one woman. Group 1 has a man and a woman, and both move.
  var population = tiny([1, 2, 0])
  mixing = [0, 1].map(from => everyone_moves(from, 2))
  expect population.breed([0, 0, 1], []) fails :no_couple(2, 0, 0)
  expect population.breed([0, 1, 1], mixing) fails :no_couple(1, 0, 0)
  expect population.breed([0, 0, 1], mixing) == [3]
  expect population.people()[3] is Person { group: 2, parents: some(Parents { father: 1, .. }), .. }
}

test "rates that name the same two groups add up" (seed: u64) {
  var population = founded([2, 0], seed: seed)
  half = MixingRate { from: 0, to: 1, per_million: 500_000 }
  expect population.breed([0, 1], [half, half]) == [2]
  expect population.people()[2].group == 1 and parents_of(population, 2) == (0, 1)
  expect population.ancestry(2).map(share => share.positions) == [2000, 0]
}

test "a rate from a group to itself means staying, and counts toward the million" {
  var population = founded([2, 0])
  leaving = MixingRate { from: 0, to: 1, per_million: 1 }
  expect population.breed([1, 0], [everyone_moves(0, 0), leaving]) fails :rates_too_high(0)
  expect population.breed([1, 0], [everyone_moves(0, 0)]) == [2]
}

const both_ways: List<MixingRate> = [
  MixingRate { from: 0, to: 1, per_million: 100_000 },
  MixingRate { from: 1, to: 0, per_million: 100_000 },
]

// Breeds two groups for up to four generations, and stops early if a group can't go on.
fn small_history(seed: u64, cousin_limit: Few) -> Population {
  var population = tiny([10, 8], cousin_limit, seed)
  for _ in 0..4 {
    _ = population.breed([8, 10], both_ways) catch :no_couple(_, _, _) { break }
  }

  population
}

fn expect_inherited(child: [Segment], parent: ChromosomePair, length: Length) {
  origins = spell_out(child)
  maternal = spell_out(parent.maternal)
  paternal = spell_out(parent.paternal)
  expect origins.size == length
  for at, origin in origins { expect origin == maternal[at] or origin == paternal[at] }
}

test "each child inherits from an unrelated couple of the generation before" (
  seed: u64,
  cousin_limit: Few,
) {
  population = small_history(seed, cousin_limit)
  people = population.people()
  expect people.size >= 36
  for id in 18..people.size {
    (mother, father) = parents_of(population, id)
    expect people[mother].sex == :female and people[father].sex == :male
    expect [mother, father].all(parent => people[parent].generation == people[id].generation - 1)
    expect not share_ancestor(people, mother, father, cousin_limit)

    for i, length in population.setup.chromosome_lengths {
      expect_inherited(population.genome(id)[i].maternal, population.genome(mother)[i], length)
      expect_inherited(population.genome(id)[i].paternal, population.genome(father)[i], length)
    }
  }
}

test "a seed gives the same history each time, and another seed gives another" {
  expect small_history(1, 1) == small_history(1, 1)
  expect small_history(1, 1).people() != small_history(2, 1).people()
}

test "a child of two groups' founders is half of each, wherever they're born" (seed: u64) {
  var population = tiny([1, 1, 0], seed: seed)
  mixing = [0, 1].map(from => everyone_moves(from, 2))
  _ = population.breed([0, 0, 1], mixing)

  nothing = Share { positions: 0, fraction: 0.0 }
  half = Share { positions: 18, fraction: 0.5 }
  expect population.ancestry(2) == [half, half, nothing]
  expect population.ancestry(1) == [nothing, Share { positions: 36, fraction: 1.0 }, nothing]
}

test "shares agree with counting one position at a time" (seed: u64) {
  population = small_history(seed, 1)
  for id in 0..population.people().size {
    origins =
      population.genome(id).flat_map(pair => spell_out(pair.maternal) + spell_out(pair.paternal))

    // Group 0 has the first ten founders.
    counts = [
      origins.count(origin => origin.founder < 10),
      origins.count(origin => origin.founder >= 10),
    ]
    expect population.ancestry(id)
      == counts.map(positions => Share { positions, fraction: F64(positions) / 36.0 })
  }
}

test "the longest genome's shares can be counted" {
  population = with_lengths([1 << 54, 1 << 54])
  expect population.ancestry(0) == [Share { positions: 1 << 56, fraction: 1.0 }]
}

test "founders share nothing, and a child shares one whole copy with a founding parent" (
  seed: u64,
) {
  var population = tiny([2], seed: seed)
  _ = population.breed([1], [])
  expect population.shared_segments(0, 1) == []

  with_father = population.shared_segments(2, 1)
  expect with_father.all(item => item.first_side == :paternal and item.segment.origin.founder == 1)
  expect with_father.sum(item => item.segment.end - item.segment.start) == 18
}

test "a founder shares each copy with that same copy, and nothing else" {
  expect founded([2]).shared_segments(1, 1)
    == [Side.maternal, :paternal].map(side => SharedSegment {
      chromosome: 0,
      first_side: side,
      second_side: side,
      segment: segment(0, 1000, 1, side),
    })
}

test "a family tree has each ancestor once, in order" (seed: u64, generations: Few) {
  population = small_history(seed, 0)
  people = population.people()
  youngest = people.size - 1

  var ids = all_lines(people, youngest, generations).sorted()
  ids.dedup()
  expect population.family_tree(youngest, generations)
    == ids.map(id => Relative { id, person: people[id] })
}

test "a refusal says what was wrong" {
  expect "{UnknownPerson { id: 9 }}" == "there's no person 9"
  expect "{NotNewest { id: 9 }}" == "person 9 isn't of the newest generation"
  expect "{CannotBreed.wrong_group_count(2, 3)}"
    == "there are 2 groups, but children were given for 3"
  expect "{BadSetup.genome_too_long}" == "the chromosomes have more than 2^55 positions in all"
  expect "{BadMixing.unknown_group(4)}" == "there's no group 4"
  expect "{BadMixing.rates_too_high(0)}"
    == "the mixing rates from group 0 add up to more than a million"
}

test "a stretch that's shared with a parent goes on in their other copy" {
  var population = Population.new(Setup {
    founders: [2],
    chromosome_lengths: [4],
    cousin_limit: 0,
    seed: 1,
    crossover_spacing: 1,
  })

  _ = population.breed([1], [])

  // The whole chromosome is shared, but its pieces don't come in order of position.
  starts = population.shared_segments(2, 0).map(item => item.segment.start)
  expect starts == [0, 2, 1, 3] or starts == [1, 3, 0, 2]
}
