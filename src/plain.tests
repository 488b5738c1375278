// Slow, plain forms of chromosome copies and of kinship, for tests to compare with.
import ./pedigree { Person }
import ./segments { Origin, Segment, Side }

// With so few origins, generated copies often agree at a position.
pub type Founder = Int where 0 <= it <= 1
pub data Label { founder: Founder, side: Side }

pub fn Label.origin(self) -> Origin { Origin { founder: @founder, side: @side } }

// Returns the origin of each position. It fails the test at a gap, an overlap or an empty segment.
pub fn spell_out(segments: [Segment]) -> List<Origin> {
  var origins = List<Origin>()
  for segment in segments {
    expect segment.start == origins.size and segment.start < segment.end
    origins.grow_to(segment.end, segment.origin)
  }

  origins
}

// Returns the fewest segments that give the positions these origins.
pub fn to_segments(origins: [Origin]) -> List<Segment> {
  var segments = List<Segment>(), start = 0
  for run in origins.chunks_by(origin => origin) {
    segments.push(Segment { start, end: start + run.size, origin: run[0] })
    start += run.size
  }

  segments
}

// Returns the person and their ancestors within some generations, once for each line of descent.
pub fn all_lines(people: [Person], id: Size, generations: Int) -> List<Size> {
  var found: List<Size> = [id]
  if generations > 0 and people[id].parents is some(parents) {
    found += all_lines(people, parents.mother, generations - 1)
    found += all_lines(people, parents.father, generations - 1)
  }

  found
}

pub fn share_ancestor(people: [Person], a: Size, b: Size, generations: Int) -> Bool {
  of_b = all_lines(people, b, generations)
  all_lines(people, a, generations).any(id => of_b.has(id))
}
