//! Orders that several files of tests give.
#![allow(dead_code)] // Each of those files is its own crate, and may not use them all.
use stet_ancestors::{Order, Parent};

pub fn order(mother: usize, father: Parent, children: usize) -> Order {
    Order { mother: Parent::Named(mother), father, group: 0, children }
}

/// Each of the first women has this many children with man 1.
pub fn children_of_one_man(women: usize, children: usize) -> Vec<Order> {
    Vec::from_iter((0..women).map(|i| order(2 * i, Parent::Named(1), children)))
}
