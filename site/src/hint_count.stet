// How many hints a game has taken.
import format
import json { Json }

const most_counted = 9_999

pub type HintCount { pub readonly number: Int }
  claim 0 <= @number <= most_counted

pub fn HintCount.new(number: Int) -> HintCount {
  claim never panics
  claim if 0 <= number <= 9_999 { result.number == number }
  claim if number > 9_999 { result.number == 9_999 }
  claim if number < 0 { result.number == 0 }

  HintCount { number: number.clamp(0, most_counted) }
}

pub fn HintCount.add_one(edit self) {
  claim never panics
  claim @number == min(old @number + 1, 9_999)

  self = HintCount(@number + 1)
}

// It's saved as a bare number. That's read as an F64, so that one too large for an Int doesn't cost
// the whole journal.
pub HintCount is Json {
  fn put_to(self, edit out: json.Out, _: format.Levels) { out.put_int(@number) }

  fn get_from<I: format.Reader of json.In>(edit input: I, _: format.Levels) -> HintCount? {
    HintCount((try input.float()).to_int_clamped())
  }
}
