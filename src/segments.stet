// One copy of one chromosome, as a list of segments, and how two copies are shuffled into one.

// One of a person's two copies of a chromosome, named for the parent who passed it on.
pub type Side = maternal | paternal

// One founder's copy of a chromosome. A founder's two copies are unrelated, so the side matters.
pub data Origin { founder: Size, side: Side }

// The positions from `start` up to but not including `end`, which all come from one origin.
pub data Segment { start: Size, end: Size, origin: Origin }

// The segments run from 0 to `length`. None is empty, and each starts where the last one ended.
pub spec fn covers(segments: [Segment], length: Int) -> Bool {
  if segments.size == 0 { return length == 0 }
  segments[0].start == 0
    and segments[segments.size - 1].end == length
    and every segment in segments { segment.start < segment.end }
    and every i in 1..segments.size { segments[i - 1].end == segments[i].start }
}

// The origin of the segment that holds this position.
pub spec fn origin_at(segments: [Segment], position: Int) -> Origin? {
  claim if result is some(origin) { has_origin(segments, origin) }

  last = segments.last() else return none
  if last.start <= position < last.end { return last.origin }
  origin_at(segments[..segments.size - 1], position)
}

spec fn has_origin(segments: [Segment], origin: Origin) -> Bool {
  any segment in segments { segment.origin == origin }
}

// Each position of `child` has the origin that `first` or `second` has at that same position.
pub spec fn is_mosaic(child: [Segment], first: [Segment], second: [Segment], length: Int) -> Bool {
  every position in 0..length {
    origin_at(child, position) == origin_at(first, position)
      or origin_at(child, position) == origin_at(second, position)
  }
}

// The crossovers are in order, and each falls between two positions of the chromosome.
pub spec fn are_crossovers(crossovers: [Size], length: Int) -> Bool {
  every crossover in crossovers { 0 < crossover < length }
    and every i in 1..crossovers.size { crossovers[i - 1] < crossovers[i] }
}

// Returns a copy that starts as `first`, and changes to the other copy at each crossover.
pub fn recombine(
  first: [Segment],
  second: [Segment],
  length: Size,
  crossovers: [Size],
) -> List<Segment> {
  proved require covers(first, length), covers(second, length), are_crossovers(crossovers, length)
  claim covers(result, length)
  claim is_mosaic(result, first, second, length)

  var child = List<Segment>(), start: Size = 0
  for turn in 0..crossovers.size + 1 {
    invariant start
      == if turn == 0 { 0 } else if turn <= crossovers.size { crossovers[turn - 1] } else { length }
    invariant covers(child, start) and is_mosaic(child, first, second, start)

    end = if turn < crossovers.size { crossovers[turn] } else { length }
    copy_stretch(edit child, if turn % 2 == 0 { first } else { second }, start, end)
    start = end
  }

  // Every copy is kept for good, and together they take nearly all of a population's memory.
  child.shrink_to_fit()
  child
}

// Extends `child`, which ends at `start`, with what `source` has from there to `end`.
fn copy_stretch(edit child: List<Segment>, source: [Segment], start: Size, end: Size) {
  proved require covers(child, start), start <= end
  proved require covers(source, length_of(source)), end <= length_of(source)
  claim covers(child, end)
  claim every p in 0..start { origin_at(child, p) == origin_at(old child, p) }
  claim every p in start..end { origin_at(child, p) == origin_at(source, p) }

  var at = source.partition_point(segment => segment.end <= start), position = start
  while position < end {
    invariant if position < end {
      0 <= at < source.size and source[at].start <= position < source[at].end
    }

    // What has been copied so far matches the source, position for position.
    invariant every p in start..position { origin_at(child, p) == origin_at(source, p) }

    proof origin_inside(source, length_of(source), at)
    piece = Segment { start: position, end: min(source[at].end, end), origin: source[at].origin }
    append(edit child, piece)
    position = piece.end
    at += 1
  }
}

// Adds the next segment. It's joined to the last one if they have the same origin, so that a
// crossover between two identical stretches leaves no mark.
fn append(edit child: List<Segment>, piece: Segment) {
  proved require covers(child, piece.start), piece.start < piece.end
  claim covers(child, piece.end)
  claim every p in 0..piece.start { origin_at(child, p) == origin_at(old child, p) }
  claim every p in piece.start..piece.end { origin_at(child, p) == piece.origin }

  if child.last() is some(last) and last.origin == piece.origin {
    child[child.size - 1].end = piece.end
  } else {
    child.push(piece)
  }
}

spec fn length_of(segments: [Segment]) -> Int { segments.last()?.end else 0 }

// `origin_at` gives a segment's own origin at each of its positions.
pub proof fn origin_inside(segments: [Segment], length: Int, at: Int) {
  require covers(segments, length), 0 <= at < segments.size
  claim segments[at].end <= length
  claim every p in segments[at].start..segments[at].end {
    origin_at(segments, p) == segments[at].origin
  }

  last = segments.size - 1
  if at < last { origin_inside(segments[..last], segments[last].start, at) }
}

// Each segment of a mosaic has an origin that one of the two copies has.
pub proof fn no_new_origin(child: [Segment], first: [Segment], second: [Segment], length: Int) {
  require covers(child, length), is_mosaic(child, first, second, length)
  claim every segment in child {
    has_origin(first, segment.origin) or has_origin(second, segment.origin)
  }

  prove every at, segment in child {
    has_origin(first, segment.origin) or has_origin(second, segment.origin)
  } by {
    origin_inside(child, length, at)
    prove origin_at(child, segment.start) == segment.origin
  }
}

// **Coverage,** as the harm that it rules out: no position is in two segments, or in none.
pub proof fn each_position_once(segments: [Segment], length: Int, position: Int) {
  require covers(segments, length)
  claim segments.count(segment => segment.start <= position < segment.end)
    == if 0 <= position < length { 1 } else { 0 }

  if segments.last() is some(last) {
    each_position_once(segments[..segments.size - 1], last.start, position)
  }
}
