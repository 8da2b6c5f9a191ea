// What the manager finds when she inspects a grid, and how a grid is marked while it's in doubt.

pub type Finding = right | wrong

// From the least serious to the most. A grid that's in several doubts has the most serious.
pub table Mark | words: Str {
  unmarked     | ""
  to_inspect   | "to inspect"
  wrong        | "wrong specimen"
  suspect      | "suspect"
}
