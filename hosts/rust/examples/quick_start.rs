use stet_ancestors::{MixingRate, Population, Setup};

fn main() -> Result<(), Box<dyn std::error::Error>> {
    let mut population = Population::new(&Setup {
        founders: vec![40, 40],
        chromosome_lengths: vec![250_000_000, 120_000_000],
        cousin_limit: 2, // Second cousins may pair, but nobody closer.
        seed: 3,
        crossover_spacing: 100_000_000,
    })?;

    // In each generation, a fifth of group 0's adults move to group 1.
    let mixing = [MixingRate { from: 0, to: 1, per_million: 200_000 }];
    let mut children = Vec::new();
    for _ in 0..4 {
        children = population.breed(&[40, 40], &mixing)?;
    }

    let (ann, bo) = (children[78], children[79]);
    println!("{:.3} from group 0", population.ancestry(ann)?[0].fraction);
    println!("{} people in her tree", population.family_tree(ann, 4)?.len());
    println!("{} segments shared", population.shared_segments(ann, bo)?.len());
    Ok(())
}
