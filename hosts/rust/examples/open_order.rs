use stet_ancestors::{Order, Parent, Population, Setup};

fn main() -> Result<(), Box<dyn std::error::Error>> {
    let setup = Setup::with_defaults(vec![40, 40], vec![250_000_000, 120_000_000], 2, 3);
    let mut population = Population::new(&setup)?;

    // Woman 0 has a child with each of two men from abroad.
    let (mother, father) = (Parent::Named(0), Parent::DrawnFrom(1));
    let order = Order { mother, father, group: 0, children: 1 };
    let born = population.breed_with_orders(&[40, 40], &[], &[order.clone(), order])?;

    let people = population.people()?;
    for id in born.by_order.concat() {
        let father = people[id].parents.ok_or("a child has parents")?.father;
        let share = population.ancestry(id)?[1].fraction;
        println!("{id} is a child of {father}, with {share} from group 1");
    }
    Ok(())
}
