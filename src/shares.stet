// How much of a genome comes from each founding group.
import ./genome { ChromosomePair, Length, is_complete, names_founder }
import ./pedigree { Person }
import ./segments { Segment, covers }

// One founding group's part of a person's genome.
pub data Share {
  // How many positions come from the group's founders, counting both copies of each chromosome.
  positions: Size,
  // The same, as a part of all the person's positions, from 0 to 1.
  fraction: F64,
}

// The total length of the genome's segments whose founder belongs to the group.
pub spec fn positions_from(genome: [ChromosomePair], people: [Person], group: Int) -> Int {
  genome.sum(
    pair => length_from(pair.maternal, people, group) + length_from(pair.paternal, people, group)
  )
}

spec fn length_from(segments: [Segment], people: [Person], group: Int) -> Int {
  segments.sum(segment => if people.get(segment.origin.founder)?.group == group {
    segment.end - segment.start
  } else {
    0
  })
}

spec fn has_group(people: [Person], founder: Int, group_count: Int) -> Bool {
  0 <= founder < people.size and people[founder].group < group_count
}

// Returns a share for each group.
pub fn ancestry_shares(
  genome: [ChromosomePair],
  lengths: [Length],
  people: [Person],
  group_count: Size,
) -> List<Share> {
  proved require is_complete(genome, lengths), lengths.sum() <= 1 << 55
  proved require every founder: Size {
    if names_founder(genome, founder) { has_group(people, founder, group_count) }
  }

  claim never panics
  claim result.size == group_count
  claim every group, share in result { share.positions == positions_from(genome, people, group) }
  claim result.sum(share => share.positions) == 2 * lengths.sum()

  var counts = List<Size>.filled(group_count, 0)
  for i, pair in genome {
    invariant every group, count in counts { count == positions_from(genome[..i], people, group) }

    count_copy(edit counts, pair.maternal, proof_only(lengths[i]), people)
    count_copy(edit counts, pair.paternal, proof_only(lengths[i]), people)
  }

  total = F64(2 * lengths.sum())
  counts.map(positions => Share { positions, fraction: F64(positions) / total })
}

fn count_copy(edit counts: [Size], segments: [Segment], length: ProofOnly<Int>, people: [Person]) {
  proved require covers(segments, length), counts.sum() + length <= 1 << 56
  proved require every segment in segments {
    has_group(people, segment.origin.founder, counts.size)
  }

  claim never panics
  claim counts.sum() == (old counts).sum() + length
  claim every group, count in counts {
    count == (old counts)[group] + length_from(segments, people, group)
  }

  for i, segment in segments {
    invariant counts.sum() == (old counts).sum() + if i == 0 { 0 } else { segments[i - 1].end }

    counts[people[segment.origin.founder].group] += segment.end - segment.start
  }
}
