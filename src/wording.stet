// How `run` and `compare` both write a verdict and a total.
import ./census { Verdict }

// The only result that may be announced for a total.
pub spec fn true_announcement(total: Int) -> [u8] {
  if total > 0 { "plus wins" } else if total < 0 { "minus wins" } else { "an exact tie" }
}

pub table announcement(verdict: Verdict) -> Str {
  :win(:plus)  => "plus wins"
  :win(:minus) => "minus wins"
  :tie         => "an exact tie"
}

pub fn signed(number: i128) -> Text {
  if number > 0 { "+{number}" } else { "{number}" }
}
