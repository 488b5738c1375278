// What the caller chooses once, for the whole life of a population.
import ./genome { Length }

pub data Setup {
  // How many founders each group has. A group is known by its index here. One with no founders is
  // empty until people move into it.
  founders: List<Size>,
  // Each chromosome's number of positions.
  chromosome_lengths: List<Length>,
  // The closest cousins who may pair, so partners have no ancestor in common within this many
  // generations. 0 allows siblings, 1 allows first cousins, and 2 allows second cousins.
  cousin_limit: Size,
  seed: u64,
  // The mean number of positions between crossovers. The default takes lengths to be base pairs,
  // at 1 centimorgan per megabase. Give 100,000 for kilobases, and 100 for centimorgans.
  crossover_spacing: Length = 100_000_000,
}

pub type BadSetup = no_chromosomes | genome_too_long

BadSetup is Shown {
  fn text(self) -> Text {
    match self {
      :no_chromosomes => "there are no chromosomes"
      :genome_too_long => "the chromosomes have more than 2^55 positions in all"
    }
  }
}

// Shares count the positions of both copies, and that count has to fit in a Size.
const max_genome_length = 1 << 55

pub fn Setup.validate(self) fails BadSetup {
  claim succeeds == (@chromosome_lengths.size > 0 and @chromosome_lengths.sum() <= 1 << 55)

  if @chromosome_lengths.is_empty() { fail :no_chromosomes }
  if @chromosome_lengths.sum(length => i128(length)) > max_genome_length { fail :genome_too_long }
}
