import ./src/genome { Length }
import ./src/plain { spell_out }
import ./src/segments { Origin }

fn setup_with(founders: [Size], cousin_limit: Size = 0, seed: u64 = 1) -> Setup {
  Setup { founders, chromosome_lengths: [12, 5, 1], cousin_limit, seed, crossover_spacing: 4 }
}

test "founders are numbered group by group, women and men in turn" {
  people = Population.new(setup_with([3, 0, 1])).people()
  expect people.map(person => person.group) == [0, 0, 0, 2]
  expect people.map(person => person.sex) == [:female, :male, :female, :female]
  expect people.all(person => person.generation == 0 and person.parents is none)
}

test "a founder's segments are labeled with their own id" {
  pair = Population.new(setup_with([2, 2])).genome(3)[1]
  expect spell_out(pair.maternal) == List.filled(5, Origin { founder: 3, side: :maternal })
  expect spell_out(pair.paternal) == List.filled(5, Origin { founder: 3, side: :paternal })
}

test "an unknown person is refused" {
  population = Population.new(setup_with([2]))
  expect population.genome(2) fails UnknownPerson { id: 2 }
}

fn with_lengths(chromosome_lengths: [Length]) -> Population {
  Population.new(Setup { ..setup_with([2]), chromosome_lengths })
}

test "a genome has to have a chromosome, and a length that can be counted" {
  expect with_lengths([]) fails :no_chromosomes
  expect with_lengths([1 << 54, 1 << 54]) succeeds
  expect with_lengths([1 << 55, 1]) fails :genome_too_long
  expect with_lengths(List.filled(300, 1 << 56)) fails :genome_too_long
}
