// What the manager finds when she inspects a grid, and how a grid is marked while it's in doubt.
import ./layouts { grid_name }

// `specimen_of` is a finding of wrong that names the grid whose specimen was found.
pub type Finding = right | wrong | specimen_of(grid: Int)

pub table Finding.in_words(self) -> Text {
  :right             => "the right specimen"
  :wrong             => "the wrong specimen"
  :specimen_of(grid) => "{grid_name(grid)}'s specimen"
}

// What one doubt has to say of one grid. The page is told of a doubt's findings in this shape.
pub type Outcome = uninspected | found(finding: Finding) | settled(finding: Finding)

pub table Outcome.finding(self) -> Finding? {
  :uninspected                         => none
  :found(finding) or :settled(finding) => finding
}

// From the least serious to the most. A grid that's in several doubts has the most serious.
pub table Mark | words: Str {
  unmarked     | ""
  to_inspect   | "to inspect"
  wrong        | "wrong specimen"
  suspect      | "suspect"
}

// One of a suspect's outings, counted back from its last.
pub fn outing_in_words(back: Int) -> Text {
  match back {
    0 => "its last outing"
    1 => "the outing before last"
    else => "the outing {back} before the last"
  }
}
