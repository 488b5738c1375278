import ./plain { Label, spell_out, to_segments }
import ./samples { segment }

test "with no crossover, the first copy is passed on whole" {
  first = [segment(0, 4, 1), segment(4, 10, 2)]
  expect recombine(first, [segment(0, 10, 3)], 10, []) == first
}

test "each crossover changes to the other copy" {
  child = recombine([segment(0, 4, 1), segment(4, 10, 2)], [segment(0, 10, 3)], 10, [4, 9])
  expect child == [segment(0, 4, 1), segment(4, 9, 3), segment(9, 10, 2)]
}

test "a crossover between identical stretches leaves no mark" {
  first = [segment(0, 6, 1), segment(6, 10, 2)]
  second = [segment(0, 3, 3), segment(3, 10, 1)]
  expect recombine(first, second, 10, [5]) == [segment(0, 10, 1)]
}

data Position { first: Label, second: Label, is_crossover: Bool }

test "recombining agrees with copying one position at a time" (positions: List<Position>) {
  var crossovers = List<Size>(), expected = List<Origin>(), is_first = true
  for at, position in positions {
    if at > 0 and position.is_crossover {
      crossovers.push(at)
      is_first = not is_first
    }

    expected.push(if is_first { position.first.origin() } else { position.second.origin() })
  }

  first = to_segments(positions.map(position => position.first.origin()))
  second = to_segments(positions.map(position => position.second.origin()))
  child = recombine(first, second, positions.size, crossovers)
  expect spell_out(child) == expected
  expect child == to_segments(expected)
}
