// Grades, and the record of the player's best results.
import json { Json }

pub table Grade | mark: Str | remark: Str {
  top           | "A+"      | "Flawless. I have questions about your home life."
  good          | "A"       | "Very good. One reversal too many."
  fair          | "B"       | "A solid effort, if a little chewed."
  pass          | "C"       | "It arrived. See me after class."
}

pub fn grade_for(reversals: Size, par: Size) -> Grade {
  match max(reversals - par, 0) {
    0 => :top
    1 => :good
    2..=4 => :fair
    else => :pass
  }
}

// The fewest reversals that have won each level, by its title.
pub data Marks { best: Map<Text, Size> = Map() }
Marks is Json

pub fn Marks.record(edit self, title: Str, reversals: Size) {
  // A worse result never replaces a better one, and no other level's is touched.
  claim @best.get(title) == min((old @best).get(title) else reversals, reversals)
  claim every other, count in old @best { other == title or @best.get(other) == count }

  @best[title] = min(@best.get(title) else reversals, reversals)
}
