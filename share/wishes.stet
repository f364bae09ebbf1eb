// What a customer asks for, and how far their box has got.

pub table BoxSize | spaces: Int | label: Str {
  half_dozen      | 6           | "Half dozen"
  dozen           | 12          | "Dozen"
}

// `must_haves` has an item for each doughnut, so a flavor may be there several times.
pub data Wishes { size: BoxSize = :dozen, must_haves: List<Text> = [], nevers: List<Text> = [] }

pub type Progress = waiting | packed | collected

pub fn count_of(doughnuts: [Text], flavor: Str) -> Size {
  claim (result > 0) == doughnuts.has(flavor)

  doughnuts.count(doughnut => doughnut == flavor)
}
