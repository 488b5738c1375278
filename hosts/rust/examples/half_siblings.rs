use stet_ancestors::{Order, Parent, Population, Setup};

fn main() -> Result<(), Box<dyn std::error::Error>> {
    let setup = Setup::with_defaults(vec![40, 40], vec![250_000_000, 120_000_000], 2, 3);
    let mut population = Population::new(&setup)?;
    let adults = population.breed(&[40, 40], &[])?;

    // Women and men are born in turn. He has a child with each of two women, one from each group.
    let father = adults[1];
    let women = population.possible_partners(father)?;
    let mothers = [women[0], women[women.len() - 1]];
    let orders = mothers.map(|mother| Order {
        mother: Parent::Named(mother),
        father: Parent::Named(father),
        group: 0,
        children: 1,
    });
    let born = population.breed_with_orders(&[40, 40], &[], &orders)?;

    // Had their mothers been related, more ancestors would be listed.
    let (ann, bo) = (born.by_order[0][0], born.by_order[1][0]);
    for ancestor in population.nearest_shared_ancestors(ann, bo, 2)? {
        let (id, hers, his) = (ancestor.id, ancestor.above_first, ancestor.above_second);
        println!("{ann} and {bo} share {id}, at {hers} and {his} generations");
    }
    Ok(())
}
