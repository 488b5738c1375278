fn person(generation: Size, sex: Sex, parents: Parents?) -> Person {
  Person { generation, group: 0, sex, parents }
}

// A brother and a sister, who are 2 and 3, have the child 4.
const inbred: List<Person> = [
  person(0, :female, none),
  person(0, :male, none),
  person(1, :female, Parents { mother: 0, father: 1 }),
  person(1, :male, Parents { mother: 0, father: 1 }),
  person(2, :female, Parents { mother: 2, father: 3 }),
]

fn sorted_lineage(id: Size, generations: Size) -> List<Size> {
  lineage(inbred, id, generations).keys().sorted()
}

test sorted_lineage {
  4, 0 => [4]
  4, 1 => [2, 3, 4]
  4, 2 => [0, 1, 2, 3, 4]
  3, 1 => [0, 1, 3]
  0, 5 => [0]
}

test "a lineage stops at the founders, however far back it's asked to go" {
  expect sorted_lineage(4, 1 << 56) == [0, 1, 2, 3, 4]
}

test "a long line of inbreeding takes no time, though it has 2^200 paths" {
  var people = copy inbred[..2]
  for generation in 1..=200 {
    parents = Parents { mother: people.size - 2, father: people.size - 1 }
    people.extend([person(generation, :female, parents), person(generation, :male, parents)])
  }

  expect lineage(people, 401, 200).size == 401
}
