// The segments that two people inherited in common, which are said to be identical by descent.
import ./genome { ChromosomePair, Length, is_complete }
import ./segments { Segment, Side, covers, origin_at, origin_inside }

// A stretch where a copy of the first person's and a copy of the second's have the same origin.
pub data SharedSegment {
  // An index into the chromosome lengths.
  chromosome: Size,
  // The first person's copy.
  first_side: Side,
  // The second person's copy.
  second_side: Side,
  segment: Segment,
}

// Every segment in `shared` is one that both people really have.
pub spec fn has_only_shared(
  shared: [SharedSegment],
  first: [ChromosomePair],
  second: [ChromosomePair],
) -> Bool {
  every item in shared {
    item.chromosome < first.size
      and item.chromosome < second.size
      and is_in_both(
        item.segment,
        first[item.chromosome].on(item.first_side),
        second[item.chromosome].on(item.second_side),
      )
  }
}

// Wherever a copy of each person's has the same origin, a segment in `shared` says so.
pub spec fn has_all_shared(
  shared: [SharedSegment],
  first: [ChromosomePair],
  second: [ChromosomePair],
  lengths: [Length],
) -> Bool {
  first.size == lengths.size
    and second.size == lengths.size
    and every chromosome, length in lengths {
      has_chromosome(shared, chromosome, first[chromosome], second[chromosome], length)
    }
}

spec fn has_chromosome(
  shared: [SharedSegment],
  chromosome: Int,
  first: ChromosomePair,
  second: ChromosomePair,
  length: Int,
) -> Bool {
  every first_side: Side {
    every second_side: Side {
      every position in 0..length {
        if origin_at(first.on(first_side), position)
            == origin_at(second.on(second_side), position) {
          reports(shared, chromosome, first_side, second_side, position)
        }
      }
    }
  }
}

spec fn reports(
  shared: [SharedSegment],
  chromosome: Int,
  first_side: Side,
  second_side: Side,
  position: Int,
) -> Bool {
  any item in shared {
    item.chromosome == chromosome
      and item.first_side == first_side
      and item.second_side == second_side
      and item.segment.start <= position < item.segment.end
  }
}

spec fn is_in_both(segment: Segment, first: [Segment], second: [Segment]) -> Bool {
  segment.start < segment.end and every position in segment.start..segment.end {
    origin_at(first, position) == segment.origin and origin_at(second, position) == segment.origin
  }
}

// The items go by chromosome, then by the two sides, and then by position, and no two of them
// report the same position of the same two copies.
pub spec fn has_no_repeats(shared: [SharedSegment]) -> Bool {
  every j in 0..shared.size {
    every i in 0..j { comes_before(shared[i], shared[j]) }
  }
}

spec fn comes_before(a: SharedSegment, b: SharedSegment) -> Bool {
  if a.chromosome != b.chromosome { return a.chromosome < b.chromosome }
  if a.first_side != b.first_side { return a.first_side == :maternal }
  if a.second_side != b.second_side { return a.second_side == :maternal }
  a.segment.end <= b.segment.start
}

// What a laboratory gets by adding up the segments' lengths.
pub spec fn total_length(shared: [SharedSegment]) -> Int {
  shared.sum(item => item.segment.end - item.segment.start)
}

// Counts the positions where two copies have the same origin, for each of the four ways to take a
// copy from each person. It doesn't depend on how the positions are cut into segments.
pub spec fn matching_positions(
  first: [ChromosomePair],
  second: [ChromosomePair],
  lengths: [Length],
) -> Int {
  last = lengths.size - 1
  if last < 0 or last >= first.size or last >= second.size { return 0 }
  matching_positions(first, second, lengths[..last])
    + matches_of_pairs(first[last], second[last], lengths[last])
}

spec fn matches_of_pairs(first: ChromosomePair, second: ChromosomePair, length: Int) -> Int {
  matches_below(first.maternal, second.maternal, length)
    + matches_below(first.maternal, second.paternal, length)
    + matches_below(first.paternal, second.maternal, length)
    + matches_below(first.paternal, second.paternal, length)
}

spec fn matches_below(first: [Segment], second: [Segment], end: Int) -> Int {
  decreases end

  if end <= 0 { return 0 }
  is_match = origin_at(first, end - 1) == origin_at(second, end - 1)
  matches_below(first, second, end - 1) + if is_match { 1 } else { 0 }
}

// Returns the shared segments by chromosome, then by the two sides, and then by position.
pub fn find_shared(
  first: [ChromosomePair],
  second: [ChromosomePair],
  lengths: [Length],
) -> List<SharedSegment> {
  proved require is_complete(first, lengths), is_complete(second, lengths)
  claim has_only_shared(result, first, second)
  claim has_all_shared(result, first, second, lengths)
  claim has_no_repeats(result)
  claim total_length(result) == matching_positions(first, second, lengths)

  var shared = List<SharedSegment>()
  for chromosome, length in lengths {
    invariant every done in 0..chromosome {
      has_chromosome(shared, done, first[done], second[done], lengths[done])
    }

    invariant has_no_repeats(shared) and every item in shared { item.chromosome < chromosome }

    shared.append(shared_on(chromosome, first[chromosome], second[chromosome], length))
  }

  shared
}

// Compares each of one person's copies of a chromosome with each of the other's.
fn shared_on(
  chromosome: Size,
  first: ChromosomePair,
  second: ChromosomePair,
  length: Length,
) -> List<SharedSegment> {
  proved require covers(first.maternal, length), covers(first.paternal, length)
  proved require covers(second.maternal, length), covers(second.paternal, length)
  claim every item in result {
    item.chromosome == chromosome
      and is_in_both(item.segment, first.on(item.first_side), second.on(item.second_side))
  }

  claim has_chromosome(result, chromosome, first, second, length)
  claim has_no_repeats(result)
  claim total_length(result) == matches_of_pairs(first, second, length)

  var shared = List<SharedSegment>()
  for first_side in Side.all {
    for second_side in Side.all {
      segments = in_common(first.on(first_side), second.on(second_side), length)
      shared.append(segments.map(segment => SharedSegment {
        chromosome,
        first_side,
        second_side,
        segment,
      }))
    }
  }

  shared
}

// Walks along two copies together, and returns the stretches where their origins agree.
fn in_common(first: [Segment], second: [Segment], length: Length) -> List<Segment> {
  proved require covers(first, length), covers(second, length)
  claim every segment in result { is_in_both(segment, first, second) }
  claim every p in 0..length {
    if origin_at(first, p) == origin_at(second, p) {
      any segment in result { segment.start <= p < segment.end }
    }
  }

  claim every later in 0..result.size {
    every earlier in 0..later { result[earlier].end <= result[later].start }
  }

  claim result.sum(segment => segment.end - segment.start) == matches_below(first, second, length)

  var common = List<Segment>(), i = 0, j = 0, start: Size = 0
  while start < length {
    // What has been found lies behind `start`, and counts each match there once.
    invariant every segment in common { segment.end <= start }
      and common.sum(segment => segment.end - segment.start) == matches_below(first, second, start)

    invariant if start < length {
      0 <= i < first.size and first[i].start <= start < first[i].end
    }

    invariant if start < length {
      0 <= j < second.size and second[j].start <= start < second[j].end
    }

    proof origin_inside(first, length, i)
    proof origin_inside(second, length, j)
    end = min(first[i].end, second[j].end)
    origin = first[i].origin
    proof matches_in_stretch(first, second, start, end, origin == second[j].origin)
    if origin == second[j].origin { common.push(Segment { start, end, origin }) }
    if first[i].end == end { i += 1 }
    if second[j].end == end { j += 1 }
    start = end
  }

  common
}

// A stretch that matches throughout adds its length, and one that matches nowhere adds nothing.
proof fn matches_in_stretch(
  first: [Segment],
  second: [Segment],
  start: Int,
  end: Int,
  is_match: Bool,
) {
  require 0 <= start <= end
  require every p in start..end { (origin_at(first, p) == origin_at(second, p)) == is_match }
  claim matches_below(first, second, end)
    == matches_below(first, second, start) + if is_match { end - start } else { 0 }
  decreases end - start

  if start < end { matches_in_stretch(first, second, start, end - 1, is_match) }
}
