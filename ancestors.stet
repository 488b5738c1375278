// Breeds a fictional population whose true ancestry is known.
import ./src/genome { ChromosomePair, founder_genome, is_complete }
import ./src/pedigree { Person, sex_by_birth_order }
import ./src/setup { BadSetup, Setup }

// Nobody has this id.
pub data UnknownPerson { id: Size }

UnknownPerson is Shown {
  fn text(self) -> Text { "there's no person {@id}" }
}

// Everyone who has ever been born. Ids count from 0 in order of birth, and never change.
pub type Population { setup: Setup, people: List<Person>, genomes: List<List<ChromosomePair>> }
  claim @genomes.size == @people.size
  // **Coverage.**
  claim every genome in @genomes { is_complete(genome, @setup.chromosome_lengths) }

// Creates the founders, who are generation 0, one group after another.
export fn Population.new(setup: Setup) -> Population fails BadSetup {
  claim if succeeds { result.setup == setup }

  setup.validate()
  var people = List<Person>()
  for group, count in setup.founders {
    for index in 0..count {
      people.push(Person { generation: 0, group, sex: sex_by_birth_order(index), parents: none })
    }
  }

  genomes = List.filled_by(people.size, id => founder_genome(id, setup.chromosome_lengths))
  Population { setup, people, genomes }
}

// Returns the whole pedigree. A person's id is their index in it.
export fn Population.people(self) -> List<Person> {
  claim result == @people

  @people
}

// Returns a person's segments, as a pair of copies for each chromosome.
export fn Population.genome(self, id: Size) -> List<ChromosomePair> fails UnknownPerson {
  claim if id < @people.size { succeeds and result == @genomes[id] } else { fails }

  @check_id(id)
  @genomes[id]
}

fn Population.check_id(self, id: Size) fails UnknownPerson {
  if id >= @people.size { fail UnknownPerson { id } }
}
