//! Prints an estimator's answers beside the truth, and then one person's family.
use harness::{breed_neighbors, estimator, human_lengths, markers, Result};

fn main() -> Result<()> {
    let (population, youngest) = breed_neighbors(100, 5, 2027)?;
    let people = population.people()?;
    let panel = markers::panel(&human_lengths());

    println!("Ancestry from group 0\nperson  born in   true  estimated");
    for &id in youngest.iter().step_by(25) {
        let truth = population.ancestry(id)?[0].fraction;
        let genotypes = markers::genotypes(&population.genome(id)?, &people, &panel);
        let estimate = estimator::estimate_share(&genotypes, &panel);
        println!("{id:6}  {:7}  {truth:.3}  {estimate:9.3}", people[id].group);
    }

    let id = youngest[0];
    println!("\nThe family of {id}\nperson  generation  sex     segments  shared Mb");
    for relative in population.family_tree(id, 2)?.iter().filter(|relative| relative.id != id) {
        let shared = population.shared_segments(id, relative.id)?;
        let length: usize = shared.iter().map(|item| item.segment.end - item.segment.start).sum();
        println!(
            "{:6}  {:10}  {:6}  {:8}  {:9}",
            relative.id,
            relative.person.generation,
            format!("{:?}", relative.person.sex),
            shared.len(),
            length / 1_000_000,
        );
    }
    Ok(())
}
