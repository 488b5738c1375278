// Small values that the tests of several modules build by hand.
import ./pedigree { Parents, Person, Sex }
import ./segments { Origin, Segment, Side }

// A generated limit on relatives, depth of a tree or choice among four.
pub type Few = Int where 0 <= it <= 3

pub fn founder(sex: Sex) -> Person { Person { generation: 0, group: 0, sex, parents: none } }

pub fn child(generation: Size, sex: Sex, mother: Size, father: Size) -> Person {
  Person { generation, group: 0, sex, parents: Parents { mother, father } }
}

pub fn segment(start: Size, end: Size, founder_id: Size, side: Side = :maternal) -> Segment {
  Segment { start, end, origin: Origin { founder: founder_id, side } }
}
