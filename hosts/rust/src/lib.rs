//! A laboratory's side of the job: it breeds test families, types them at made-up markers, and sets
//! an estimator's answers beside the truth.
pub mod estimator;
pub mod markers;

use std::error::Error;
use stet_ancestors::{MixingRate, Population, Setup};

pub type Result<T> = std::result::Result<T, Box<dyn Error>>;

/// About the lengths of the 22 human autosomes, in base pairs.
pub fn human_lengths() -> Vec<usize> {
    let megabases = [
        249, 242, 198, 190, 182, 171, 159, 145, 138, 134, 135, 133, 114, 107, 102, 90, 83, 80, 59,
        64, 47, 51,
    ];
    megabases.map(|length| length * 1_000_000).to_vec()
}

/// Breeds two groups of `size` people, who each send 10% of their adults to the other. No couple
/// is closer than second cousins. Returns the population and its youngest generation's ids.
pub fn breed_neighbors(
    size: usize,
    generations: usize,
    seed: u64,
) -> Result<(Population, Vec<usize>)> {
    let setup = Setup::with_defaults(vec![size, size], human_lengths(), 2, seed);
    let mixing = [(0, 1), (1, 0)].map(|(from, to)| MixingRate { from, to, per_million: 100_000 });

    let mut population = Population::new(&setup)?;
    let mut youngest = (0..2 * size).collect();
    for _ in 0..generations {
        youngest = population.breed(&[size, size], &mixing)?;
    }
    Ok((population, youngest))
}
