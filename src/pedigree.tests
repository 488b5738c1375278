import ./samples { child, founder }

// A brother and a sister, who are 2 and 3, have the child 4.
const inbred: List<Person> = [
  founder(:female),
  founder(:male),
  child(1, :female, 0, 1),
  child(1, :male, 0, 1),
  child(2, :female, 2, 3),
]

fn sorted_lineage(id: Size, generations: Size) -> List<Size> {
  lineage(inbred, id, generations).keys().sorted()
}

test sorted_lineage {
  4, 0 => [4]
  4, 1 => [2, 3, 4]
  4, 2 => [0, 1, 2, 3, 4]
  3, 1 => [0, 1, 3]
  0, 5 => [0]
}

test "a lineage stops at the founders, however far back it's asked to go" {
  expect sorted_lineage(4, 1 << 56) == [0, 1, 2, 3, 4]
}

test "a long line of inbreeding takes no time, though it has 2^200 paths" {
  var people = copy inbred[..2]
  for generation in 1..=200 {
    (mother, father) = (people.size - 2, people.size - 1)
    people.extend([
      child(generation, :female, mother, father),
      child(generation, :male, mother, father),
    ])
  }

  expect lineage(people, 401, 200).size == 401
}
