// What a node believes, and what one meeting does to two beliefs.

pub type Side = plus | minus

// A node with no weight left still leans toward the side that it last saw ahead.
pub data Vote { weight: Int, lean: Side? = none }

// A vote without its size. Only `plus` and `minus` hold weight.
pub table Stance | symbol: Str {
  plus           | "+"
  leans_plus     | "p"
  undecided      | "."
  leans_minus    | "m"
  minus          | "-"
}

pub fn Vote.stance(self) -> Stance {
  claim (result == :plus) == (@weight > 0)
  claim (result == :minus) == (@weight < 0)

  if @weight > 0 { return :plus }
  if @weight < 0 { return :minus }
  match @lean {
    some(:plus) => :leans_plus
    some(:minus) => :leans_minus
    none => :undecided
  }
}

// Returns what each of two votes becomes when their nodes meet.
pub fn meet(first: Vote, second: Vote) -> (Vote, Vote) {
  claim result.0.weight + result.1.weight == first.weight + second.weight
  claim -1 <= result.0.weight - result.1.weight <= 1

  // Opinions spread: both leave backing the side that was ahead between them.
  claim if first.weight + second.weight > 0 {
    result.0.stance() is :plus | :leans_plus and result.1.stance() is :plus | :leans_plus
  }

  claim if first.weight + second.weight < 0 {
    result.0.stance() is :minus | :leans_minus and result.1.stance() is :minus | :leans_minus
  }

  // Only weight persuades. If leanings did, a mistaken crowd could drown out a margin of one.
  if first.weight == 0 and second.weight == 0 { return (first, second) }

  sum = i128(first.weight) + second.weight
  lean: Side? = if sum > 0 { :plus } else if sum < 0 { :minus } else { none }
  low = Vote { weight: Int(sum >> 1), lean }
  high = Vote { weight: Int(sum - low.weight), lean }

  // The odd unit changes hands. If it stayed put, a line holding 1, 0, -1 would be stuck for good.
  if first.weight > second.weight { (low, high) } else { (high, low) }
}
