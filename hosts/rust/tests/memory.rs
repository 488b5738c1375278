//! A call that's refused as too large leaves the population whole, whatever came before it.
use harness::{human_lengths, Result};
use stet_ancestors::stet::{compact, Error, ErrorKind, Limits};
use stet_ancestors::{Order, Parent, Population, Setup};

/// One generation of one group. With no orders it goes through `breed`.
struct Request {
    children: usize,
    orders: Vec<Order>,
}

impl Request {
    fn unordered(children: usize) -> Request {
        Request { children, orders: vec![] }
    }

    /// Returns whether the generation was bred. Any error but `TooLarge` fails the test.
    fn breed(&self, population: &mut Population) -> bool {
        if self.orders.is_empty() {
            fits(population.breed(&[self.children], &[]))
        } else {
            fits(population.breed_with_orders(&[self.children], &[], &self.orders))
        }
    }
}

fn fits<T, F: std::fmt::Debug>(answer: std::result::Result<T, Error<F>>) -> bool {
    match answer {
        Ok(_) => true,
        Err(Error::Call(call)) if call.kind == ErrorKind::TooLarge => false,
        Err(error) => panic!("{error:?}"),
    }
}

fn assert_same(population: &Population, expected: &Population) -> Result<()> {
    let people = population.people()?;
    assert!(people == expected.people()?);
    for id in 0..people.len() {
        assert!(population.genome(id)? == expected.genome(id)?, "person {id}");
    }
    Ok(())
}

/// Makes one request under different limits, each time of a population with the same past.
struct Trial<Past> {
    past: Past,
    request: Request,
    before: Population,
    after: Population,
}

impl<Past: Fn() -> Result<Population>> Trial<Past> {
    fn new(past: Past, request: Request) -> Result<Self> {
        let (before, mut after) = (past()?, past()?);
        assert!(request.breed(&mut after));
        Ok(Trial { past, request, before, after })
    }

    /// Returns whether the request fits. If it doesn't, it must have left no trace.
    fn under(&self, bytes: usize) -> Result<bool> {
        let mut population = (self.past)()?;
        let bred = Limits::new().memory(bytes as _).run(|| self.request.breed(&mut population));
        if !bred {
            assert!(population.people().is_ok(), "lost at {bytes} bytes");
            assert_same(&population, &self.before)?;
            assert!(self.request.breed(&mut population));
        }
        assert_same(&population, &self.after)?;
        Ok(bred)
    }
}

#[test]
fn sixty_thousand_people_outlast_a_sixth_generation_that_is_too_large() -> Result<()> {
    let past = || {
        let mut population =
            Population::new(&Setup::with_defaults(vec![10_000], vec![1000], 5, 1))?;
        for _ in 0..5 {
            population.breed(&[10_000], &[])?;
        }
        Ok(population)
    };

    let (mother, father) = (Parent::Named(50_000), Parent::DrawnFrom(0));
    for orders in [vec![], vec![Order { mother, father, group: 0, children: 1 }]] {
        let trial = Trial::new(past, Request { children: 10_000, orders })?;
        for bytes in [500_000, 1_000_000, 2_000_000, 4_000_000] {
            trial.under(bytes)?;
        }
    }
    Ok(())
}

fn compacted_humans() -> Result<Population> {
    let mut population =
        Population::new(&Setup::with_defaults(vec![10_000], human_lengths(), 1, 1))?;
    for _ in 0..10 {
        population.breed(&[100], &[])?;
    }
    assert!(compact(&mut population)?);
    Ok(population)
}

#[test]
fn a_compacted_population_outlasts_a_generation_that_is_too_large() -> Result<()> {
    let trial = Trial::new(compacted_humans, Request::unordered(9000))?;
    trial.under(150_600_000)?;
    Ok(())
}
