// Who descends from whom. A person's id is their index in the list of people.

pub type Sex = female | male

pub data Parents { mother: Size, father: Size }

pub data Person {
  // The founders are generation 0.
  generation: Size,
  // The group that the person was born in, as an index into the founding groups.
  group: Size,
  sex: Sex,
  // A founder has none.
  parents: Parents?,
}

// Women and men are born in turn, so that a group has as many of each as it can. The turns go on
// from one group to the next, or groups of one person would all be women.
pub fn sex_by_birth_order(index: Size) -> Sex {
  if index % 2 == 0 { :female } else { :male }
}

// The people are one whole generation. They come group by group, with `sizes[group]` in each, and
// they're women and men in turn.
pub spec fn is_generation(people: [Person], generation: Int, sizes: [Size]) -> Bool {
  people.size == sizes.sum() and every index, person in people {
    person.generation == generation
      and (person.sex == :female) == (index % 2 == 0)
      and person.group < sizes.size
      and sizes[..person.group].sum() <= index < sizes[..person.group + 1].sum()
  }
}

// Everyone's parents are of the generation just before their own.
pub spec fn has_separate_generations(people: [Person]) -> Bool {
  every person in people {
    if person.parents is some(parents) {
      is_of_generation(people, parents.mother, person.generation - 1)
        and is_of_generation(people, parents.father, person.generation - 1)
    }
  }
}

spec fn is_of_generation(people: [Person], id: Int, generation: Int) -> Bool {
  0 <= id < people.size and people[id].generation == generation
}

// The adults are those who can have the next generation's children, and they're everyone from
// `first_adult` on. Population claims that those are just the people of its newest generation.
pub spec fn is_adult(people: [Person], first_adult: Int, id: Int) -> Bool {
  0 <= first_adult <= id < people.size
}

// Returns generation 0, with this many people in each group.
pub fn founders_of(sizes: [Size]) -> List<Person> {
  claim is_generation(result, 0, sizes)
  claim every person in result { person.parents is none }

  var people = List<Person>()
  for group, count in sizes {
    for index in 0..count {
      invariant people.size == sizes[..group].sum() + index

      sex = sex_by_birth_order(people.size)
      people.push(Person { generation: 0, group, sex, parents: none })
    }
  }

  people
}

// `ancestor` is `person`, or is at most this many generations above them.
pub spec fn descends(people: [Person], person: Int, ancestor: Int, generations: Int) -> Bool {
  decreases generations

  if person == ancestor { return true }
  if generations <= 0 or not 0 <= person < people.size { return false }
  parents = people[person].parents else return false
  descends(people, parents.mother, ancestor, generations - 1)
    or descends(people, parents.father, ancestor, generations - 1)
}

// `ancestor` is in both people's family trees of this depth.
pub spec fn is_shared_ancestor(
  people: [Person],
  a: Int,
  b: Int,
  ancestor: Int,
  generations: Int,
) -> Bool {
  descends(people, a, ancestor, generations) and descends(people, b, ancestor, generations)
}

// The two have no ancestor in common within this many generations, and neither descends from the
// other within them.
pub spec fn are_unrelated(people: [Person], a: Int, b: Int, generations: Int) -> Bool {
  every ancestor: Size { not is_shared_ancestor(people, a, b, ancestor, generations) }
}

// Returns the person and their ancestors, up to this many generations back. It goes a generation at
// a time, so an ancestor who's reached by many lines is only followed once.
pub fn lineage(people: [Person], person: Size, generations: Size) -> Set<Size> {
  proved require person < people.size, has_separate_generations(people)
  claim never panics
  claim every id: Size { result.has(id) == descends(people, person, id, generations) }
  claim every id in result { id < people.size }

  var found = Set<Size>(), level = Set.of([person]), left = generations
  while not level.is_empty() {
    invariant every id: Size {
      descends(people, person, id, generations)
        == (found.has(id) or any_descends(people, level, id, left))
    }

    invariant every id in found { id < people.size } and every id in level { id < people.size }

    found.add_all(level)
    if left == 0 { break }

    above = all_parents(people, level)
    prove every id: Size {
      any_descends(people, level, id, left)
        == (level.has(id) or any_descends(people, above, id, left - 1))
    } by {
      one_generation_up(people, level, above, id, left)
    }

    level = above
    left -= 1
  }

  found
}

// Returns everyone who is in both people's lineages.
pub fn shared_lineage(people: [Person], a: Size, b: Size, generations: Size) -> Set<Size> {
  proved require a < people.size, b < people.size, has_separate_generations(people)
  claim every id: Size {
    result.has(id) == is_shared_ancestor(people, a, b, id, generations)
  }

  claim every id in result { id < people.size }

  lineage(people, a, generations).intersection(lineage(people, b, generations))
}

// Returns everyone who is a parent of one of these people.
pub fn all_parents(people: [Person], children: Set<Size>) -> Set<Size> {
  proved require every child in children { child < people.size }
  claim never panics
  claim every id: Size {
    result.has(id) == any child in children { is_parent(people, id, child) }
  }

  var found = Set<Size>()
  for child in children {
    parents = people[child].parents else continue
    found.add(parents.mother)
    found.add(parents.father)
  }

  found
}

pub spec fn is_parent(people: [Person], parent: Int, child: Int) -> Bool {
  0 <= child < people.size
    and people[child].parents is some(parents)
    and (parent == parents.mother or parent == parents.father)
}

spec fn any_descends(people: [Person], level: Set<Size>, ancestor: Int, generations: Int) -> Bool {
  any member in level { descends(people, member, ancestor, generations) }
}

proof fn one_generation_up(
  people: [Person],
  level: Set<Size>,
  above: Set<Size>,
  ancestor: Size,
  generations: Int,
) {
  require generations >= 1
  require every id: Size {
    above.has(id) == any child in level { is_parent(people, id, child) }
  }

  claim any_descends(people, level, ancestor, generations)
    == (level.has(ancestor) or any_descends(people, above, ancestor, generations - 1))

  prove every child in level {
    if 0 <= child < people.size and people[child].parents is some(parents) {
      is_parent(people, parents.mother, child)
        and is_parent(people, parents.father, child)
        and above.has(parents.mother)
        and above.has(parents.father)
    }
  }
}

pub proof fn births_keep_descent(
  people: [Person],
  births: [Person],
  person: Int,
  ancestor: Int,
  generations: Int,
) {
  require 0 <= person < people.size
  require every child in people {
    if child.parents is some(parents) {
      parents.mother < people.size and parents.father < people.size
    }
  }

  claim descends(people + births, person, ancestor, generations)
    == descends(people, person, ancestor, generations)
  decreases generations

  if generations > 0 and people[person].parents is some(parents) {
    births_keep_descent(people, births, parents.mother, ancestor, generations - 1)
    births_keep_descent(people, births, parents.father, ancestor, generations - 1)
  }
}
