import random
import ./plain { share_ancestor }
import ./samples { Few, child, founder }

const family: List<Person> = [
  founder(:female),
  founder(:male),
  founder(:female),
  founder(:male),
  child(1, :female, 0, 1),
  child(1, :male, 0, 1),  // 5 is the brother of 4.
  child(1, :male, 2, 1),  // 6 is her half brother.
  child(1, :male, 2, 3),  // 7 is no relative of hers.
  child(1, :female, 2, 3),
  child(2, :female, 4, 7),
  child(2, :male, 8, 5),  // 10 is a double first cousin of 9.
]

fn can_pair(woman: Size, man: Size, cousin_limit: Size) -> Bool {
  var rng = random.new(0)
  pair_up(family, [woman, man], cousin_limit, edit rng) == [Parents { mother: woman, father: man }]
}

test can_pair {
  4, 5, 0  => true
  4, 5, 1  => false
  4, 6, 0  => true
  4, 6, 1  => false
  4, 7, 9  => true
  9, 10, 1 => true
  9, 10, 2 => false
  0, 1, 9  => true
  0, 2, 0  => false
}

data Birth { sex: Sex, mother: Few, father: Few }

test "nobody has two partners, or a related one, or is left single needlessly" (
  seed: u64,
  births: List<Birth>,
  cousin_limit: Few,
) {
  var people = copy family, adults = List<Size>(), rng = random.new(seed)
  mothers: [Size; 4] = [4, 8, 0, 2]
  fathers: [Size; 4] = [5, 6, 7, 3]
  for birth in births {
    adults.push(people.size)
    people.push(child(2, birth.sex, mothers[birth.mother], fathers[birth.father]))
  }

  var single = Set.of(adults)
  for couple in pair_up(people, adults, cousin_limit, edit rng) {
    expect single.swap_remove(couple.mother) and single.swap_remove(couple.father)
    expect people[couple.mother].sex == :female and people[couple.father].sex == :male
    expect not share_ancestor(people, couple.mother, couple.father, cousin_limit)
  }

  for a in single {
    for b in single {
      expect people[a].sex == people[b].sex or share_ancestor(people, a, b, cousin_limit)
    }
  }
}

test "among unrelated adults, each couple is as likely" {
  people = [founder(:female), founder(:female), founder(:female), founder(:male), founder(:male)]
  var rng = random.new(1), counts = Map<(Size, Size), Int>()
  for _ in 0..3000 {
    for couple in pair_up(people, [0, 1, 2, 3, 4], 1, edit rng) {
      counts.increment((couple.mother, couple.father))
    }
  }

  // That's four standard deviations on each side.
  expect counts.size == 6 and counts.all((_, count) => 896 <= count <= 1104)
}

// Returns how often each couple forms among these adults, in 4000 pairings that keep siblings
// apart.
fn couple_counts(adults: [Size]) -> Map<(Size, Size), Int> {
  var rng = random.new(1), counts = Map<(Size, Size), Int>()
  for _ in 0..4000 {
    for couple in pair_up(family, adults, 1, edit rng) {
      counts.increment((couple.mother, couple.father))
    }
  }

  counts
}

test "a man gains nothing by coming just after a woman's brothers" {
  counts = couple_counts([4, 5, 6, 7, 3])
  expect counts.size == 2 and counts.all((_, count) => 1874 <= count <= 2126)
}

test "a couple is less likely if another woman has no other choice" {
  // 4 can only take 7, and 0 can take 6 or 7. It takes two tosses of a coin for 0 to get 7.
  counts = couple_counts([0, 4, 6, 7])
  expect counts.size == 3
  expect 890 <= counts[(0, 7)] <= 1110
  expect counts[(0, 6)] == 4000 - counts[(0, 7)] and counts[(4, 7)] == counts[(0, 6)]
}
