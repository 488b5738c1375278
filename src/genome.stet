// A person's chromosomes, and how a child gets theirs.
import random { Rng }
import ./segments {
  Origin, Segment, Side, are_crossovers, covers, is_mosaic, no_new_origin, recombine,
}

// A number of positions, such as base pairs.
pub type Length = Size where it >= 1

// A person's two copies of one chromosome.
pub data ChromosomePair { maternal: List<Segment>, paternal: List<Segment> }

pub fn ChromosomePair.on(self, side: Side) -> [Segment] {
  // The claims about sharing name copies by this method, so they'd miss a slip in it.
  claim result == if side == :maternal { @maternal } else { @paternal }

  match side {
    :maternal => @maternal
    :paternal => @paternal
  }
}

// The genome has a pair for each chromosome, and both copies are covered exactly.
pub spec fn is_complete(genome: [ChromosomePair], lengths: [Length]) -> Bool {
  genome.size == lengths.size and every i, pair in genome {
    covers(pair.maternal, lengths[i]) and covers(pair.paternal, lengths[i])
  }
}

// Each maternal copy is a mosaic of the mother's two, and each paternal copy of the father's.
pub spec fn is_inherited(
  child: [ChromosomePair],
  mother: [ChromosomePair],
  father: [ChromosomePair],
  lengths: [Length],
) -> Bool {
  child.size == lengths.size
    and mother.size == lengths.size
    and father.size == lengths.size
    and every i, pair in child {
      is_mosaic(pair.maternal, mother[i].maternal, mother[i].paternal, lengths[i])
        and is_mosaic(pair.paternal, father[i].maternal, father[i].paternal, lengths[i])
    }
}

// Each copy is one segment, which is labeled with this founder and with that copy's own side.
pub spec fn has_own_labels(genome: [ChromosomePair], founder: Int) -> Bool {
  every pair in genome {
    is_labeled(pair.maternal, founder, :maternal) and is_labeled(pair.paternal, founder, :paternal)
  }
}

spec fn is_labeled(segments: [Segment], founder: Int, side: Side) -> Bool {
  segments.size == 1 and segments[0].origin.founder == founder and segments[0].origin.side == side
}

// The founder is named by some segment of the genome.
pub spec fn names_founder(genome: [ChromosomePair], founder: Int) -> Bool {
  any pair in genome {
    (any segment in pair.maternal { segment.origin.founder == founder })
      or any segment in pair.paternal { segment.origin.founder == founder }
  }
}

// Returns a founder's genome, in which each copy is one segment that's labeled with that copy.
pub fn founder_genome(founder: Size, lengths: [Length]) -> List<ChromosomePair> {
  claim is_complete(result, lengths)
  claim has_own_labels(result, founder)

  lengths.map(length => ChromosomePair {
    maternal: [Segment { start: 0, end: length, origin: Origin { founder, side: :maternal } }],
    paternal: [Segment { start: 0, end: length, origin: Origin { founder, side: :paternal } }],
  })
}

// Returns a child's genome. `spacing` is the mean distance between crossovers.
pub fn conceive(
  mother: [ChromosomePair],
  father: [ChromosomePair],
  lengths: [Length],
  spacing: Length,
  edit rng: Rng,
) -> List<ChromosomePair> {
  proved require is_complete(mother, lengths), is_complete(father, lengths)
  claim is_complete(result, lengths)
  claim is_inherited(result, mother, father, lengths)

  var child = List<ChromosomePair>()
  for i, length in lengths {
    maternal = shuffled_copy(mother[i], length, spacing, edit rng)
    paternal = shuffled_copy(father[i], length, spacing, edit rng)
    child.push(ChromosomePair { maternal, paternal })
  }

  child
}

// Returns the copy that a parent passes on, which is as likely to start on either of their own.
fn shuffled_copy(
  pair: ChromosomePair,
  length: Length,
  spacing: Length,
  edit rng: Rng,
) -> List<Segment> {
  proved require covers(pair.maternal, length), covers(pair.paternal, length)
  claim covers(result, length)
  claim is_mosaic(result, pair.maternal, pair.paternal, length)

  crossovers = draw_crossovers(length, spacing, edit rng)
  if rng.below(2) == 0 {
    recombine(pair.maternal, pair.paternal, length, crossovers)
  } else {
    recombine(pair.paternal, pair.maternal, length, crossovers)
  }
}

// Puts a crossover between each two neighboring positions with a chance of 1 in `spacing`. It draws
// the distances between them, which are geometric, so a long chromosome takes only a few draws.
fn draw_crossovers(length: Length, spacing: Length, edit rng: Rng) -> List<Size> {
  claim are_crossovers(result, length)

  log_chance_of_none = (-1.0 / F64(spacing)).log1p()
  var crossovers = List<Size>(), position: Size = 0
  loop {
    invariant are_crossovers(crossovers, position + 1) and position < length

    // It's none if it's too large for an Int, and so past the end of any chromosome.
    drawn = ((1.0 - rng.float()).ln() / log_chance_of_none).to_int(low: 0)
    skipped = drawn else return crossovers
    if skipped >= length - position - 1 { return crossovers }

    position += skipped + 1
    crossovers.push(position)
  }
}

// A child's segments name no founder whom the parents' don't.
pub proof fn no_new_founder(
  child: [ChromosomePair],
  mother: [ChromosomePair],
  father: [ChromosomePair],
  lengths: [Length],
  founder: Int,
) {
  require is_complete(child, lengths), is_inherited(child, mother, father, lengths)
  require names_founder(child, founder)
  claim names_founder(mother, founder) or names_founder(father, founder)

  prove every i, pair in child {
    (if pair.maternal.any(segment => segment.origin.founder == founder) {
      names_founder(mother, founder)
    })
      and (if pair.paternal.any(segment => segment.origin.founder == founder) {
        names_founder(father, founder)
      })
  } by {
    no_new_origin(pair.maternal, mother[i].maternal, mother[i].paternal, lengths[i])
    no_new_origin(pair.paternal, father[i].maternal, father[i].paternal, lengths[i])
  }
}
