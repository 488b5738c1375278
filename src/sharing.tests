import ./plain { Label, to_segments }
import ./samples { segment }

test "only the overlap of two segments with the same origin is shared" {
  first = [segment(0, 6, 1), segment(6, 10, 2)]
  second = [segment(0, 2, 3), segment(2, 8, 1), segment(8, 10, 2)]
  expect in_common(first, second, 10) == [segment(2, 6, 1), segment(8, 10, 2)]
}

test "the same origin at other positions isn't shared" {
  expect in_common([segment(0, 5, 1), segment(5, 10, 2)], [segment(0, 5, 2), segment(5, 10, 1)], 10)
    == []
}

test "a founder's two copies aren't the same origin" {
  expect in_common([segment(0, 10, 1, :maternal)], [segment(0, 10, 1, :paternal)], 10) == []
}

// One position of two people's chromosome. Each array has the maternal copy, and then the paternal.
data Position { first: [Label; 2], second: [Label; 2] }
type Chromosome = List<Position> where it.size >= 1

fn to_pair(labels: [[Label; 2]]) -> ChromosomePair {
  ChromosomePair {
    maternal: to_segments(labels.map(both => both[0].origin())),
    paternal: to_segments(labels.map(both => both[1].origin())),
  }
}

test "shared segments agree with comparing one position at a time" (chromosomes: List<Chromosome>) {
  var expected = List<SharedSegment>()
  for chromosome, positions in chromosomes {
    for a, first_side in Side.all {
      for b, second_side in Side.all {
        matches = positions.map(at => if at.first[a] == at.second[b] {
          some(at.first[a].origin())
        } else {
          none
        })

        var start = 0
        for run in matches.chunks_by(match_here => match_here) {
          if run[0] is some(origin) {
            found = Segment { start, end: start + run.size, origin }
            expected.push(SharedSegment { chromosome, first_side, second_side, segment: found })
          }

          start += run.size
        }
      }
    }
  }

  first = chromosomes.map(positions => to_pair(positions.map(at => at.first)))
  second = chromosomes.map(positions => to_pair(positions.map(at => at.second)))
  expect find_shared(first, second, chromosomes.map(positions => Length(positions.size)))
    == expected
}
