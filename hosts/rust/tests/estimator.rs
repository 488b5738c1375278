//! The whole job: breed, type, estimate, and compare with the truth.
use harness::{breed_neighbors, estimator, human_lengths, markers, Result};

#[test]
fn estimates_follow_the_true_shares() -> Result<()> {
    let (population, youngest) = breed_neighbors(100, 5, 1)?;
    let people = population.people()?;
    let panel = markers::panel(&human_lengths());

    let (mut error, mut error_of_guessing_half) = (0.0, 0.0);
    for &id in &youngest {
        let truth = population.ancestry(id)?[0].fraction;
        let genotypes = markers::genotypes(&population.genome(id)?, &people, &panel);
        error += (estimator::estimate_share(&genotypes, &panel) - truth).abs();
        error_of_guessing_half += (0.5 - truth).abs();
    }

    assert!(error / 200.0 < 0.015, "{error}");
    assert!(error_of_guessing_half / 200.0 > 0.1, "{error_of_guessing_half}");
    Ok(())
}
