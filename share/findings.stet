// What the manager finds when she inspects a grid, and how a grid is marked while it's in doubt.

pub type Finding = right | wrong

// From the least serious to the most. A grid that's in several doubts has the most serious.
pub table Mark | words: Str {
  unmarked     | ""
  to_inspect   | "to inspect"
  wrong        | "wrong specimen"
  suspect      | "suspect"
}

// One of a suspect's outings, counted back from its last.
pub fn outing_in_words(back: Int) -> Text {
  match back {
    0 => "its last outing"
    1 => "the outing before last"
    else => "the outing {back} before the last"
  }
}
