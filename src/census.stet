// A head count of the nodes by stance, and what it shows.
import ./vote { Side, Stance, Vote }

pub type Verdict = win(Side) | tie

// A vote backs a winner by its weight, or if it has none, by its leaning. In a tie it has no
// weight.
pub spec fn backs(vote: Vote, verdict: Verdict) -> Bool {
  match verdict {
    :win(:plus) => vote.weight > 0 or (vote.weight == 0 and vote.lean == :plus)
    :win(:minus) => vote.weight < 0 or (vote.weight == 0 and vote.lean == :minus)
    :tie => vote.weight == 0
  }
}

pub type Census { counts: [Int; 5] }

pub fn Census.of(stances: [Stance]) -> Census {
  Census {
    counts: [
      stances.count(each => each == :plus),
      stances.count(each => each == :leans_plus),
      stances.count(each => each == :undecided),
      stances.count(each => each == :leans_minus),
      stances.count(each => each == :minus),
    ],
  }
}

pub fn Census.count(self, stance: Stance) -> Int { @counts[Int(stance)] }

pub spec fn Census.size(self) -> Int {
  @count(:plus) + @count(:leans_plus) + @count(:undecided) + @count(:leans_minus) + @count(:minus)
}

pub fn Census.move(edit self, from: Stance, to: Stance) {
  @counts[Int(from)] -= 1
  @counts[Int(to)] += 1
}

pub fn Census.is_contested(self) -> Bool { @count(:plus) > 0 and @count(:minus) > 0 }

// Returns none while the nodes still disagree. Leanings alone never win, since a tie leaves stale
// ones behind.
pub fn Census.verdict(self) -> Verdict? {
  if @count(:plus) == 0 and @count(:minus) == 0 { return :tie }
  if @count(:undecided) > 0 { return none }
  if @count(:minus) == 0 and @count(:leans_minus) == 0 { return :win(:plus) }
  if @count(:plus) == 0 and @count(:leans_plus) == 0 { return :win(:minus) }
  none
}
