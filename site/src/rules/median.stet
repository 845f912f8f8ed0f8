// Medians, and the thresholds that they're reasoned about with.

// A threshold lies halfway between two thicknesses, so no cell is ever level with it. It's stored
// as the thickness just below it, so 2 stands for 2½.
pub type Threshold = Int where 1 <= it <= 6

pub type Side = thinner | thicker

pub fn Side.opposite(self) -> Side {
  if self == :thinner { :thicker } else { :thinner }
}

pub fn side_of(thickness: Int, threshold: Threshold) -> Side {
  if thickness <= threshold { :thinner } else { :thicker }
}

// The middle value once they're sorted. Each repeat takes a place of its own.
pub fn median(values: [Int]) -> Int {
  require values.size % 2 == 1
  claim values.has(result)
  claim values.count(value => value < result) <= values.size / 2
  claim values.count(value => value > result) <= values.size / 2

  values.sorted()[values.size / 2]
}

// This is what the whole puzzle rests on. Wherever a threshold is put, fewer than half of the
// values are across it from their median.
pub proof fn few_lie_across(values: [Int], threshold: Threshold) {
  require values.size % 2 == 1
  claim values.count(value => side_of(value, threshold) != side_of(median(values), threshold))
    <= values.size / 2
}
