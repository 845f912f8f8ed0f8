// How many hints a game has taken.

const most_counted = 9_999

pub type HintCount { pub readonly number: Int }
  claim 0 <= @number <= most_counted

pub fn HintCount.new(number: Int) -> HintCount {
  claim never panics
  claim if 0 <= number <= 9_999 { result.number == number }
  claim if number > 9_999 { result.number == 9_999 }
  claim if number < 0 { result.number == 0 }

  HintCount { number }
}

pub fn HintCount.add_one(edit self) {
  claim never panics
  claim @number == min(old @number + 1, 9_999)

  self = HintCount(@number + 1)
}

// It's saved as a bare number.
pub HintCount is StandIn {
  fn stand_in(self) -> Int { @number }

  fn from_stand_in(take saved: Int) -> HintCount? { HintCount(saved) }
}
