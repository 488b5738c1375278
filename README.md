# Invented Ancestors, Known Answers
A library for Rust programs that breeds a fictional population whose true ancestry is known.
