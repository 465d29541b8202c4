import ./census { Census }
import ./experiment { results_of }
import ./trial { Outcome }

// Its strip is as in the timeline of `run`, and its margin is -2.
fn shown(
  strip: Str,
  plus_weight: Int,
  is_settled: Bool = false,
  is_certified: Bool = false,
) -> Snapshot {
  stances = Stance.all.flat_map(stance => List.filled(strip.count(stance.symbol), stance))
  Snapshot {
    census: Census.of(stances),
    plus_weight,
    minus_weight: plus_weight + 2,
    is_settled,
    is_certified,
  }
}

fn csv_of(trials: [Measurement], is_each: Bool) -> Text {
  as_csv(results_of("a,b", 10, -2, trials, [0.5, 7.0]), is_each)
}

// A curve doesn't print how a trial ended.
fn watched(seed: Int, snapshots: [Snapshot]) -> Measurement {
  Measurement { seed, snapshots, outcome: Outcome {} }
}

fn three_trials() -> List<Measurement> {
  [
    watched(11, [shown("+pp...mmm-", 6), shown("mmmmmmmm--", 0, true, true)]),
    watched(12, [shown("++p...mmm-", 8), shown("mmmmmmmmm-", 0, true)]),
    watched(13, [shown("++pp..mmm-", 9), shown("+p.mmmm---", 1)]),
  ]
}

test "a line of means counts every trial, whether or not it's over" {
  expect csv_of(three_trials(), is_each: false).lines() == [
    `"a,b",10,-2,0.5000,1.6667,1.6667,2.6667,3.0000,1.0000,7.6667,9.6667,0.8819,0,0`,
    `"a,b",10,-2,7.0000,0.3333,0.3333,0.3333,7.0000,2.0000,0.3333,2.3333,0.3333,2,1`,
  ]
}

test "one trial has no weight_error" {
  expect csv_of(three_trials()[..1], is_each: false).lines()[0]
    == `"a,b",10,-2,0.5000,1.0000,2.0000,3.0000,3.0000,1.0000,6.0000,8.0000,,0,0`
}

test "single trials go by trial, and then by time" {
  expect csv_of(three_trials()[..2], is_each: true).lines() == [
    `"a,b",10,-2,11,0.5000,1,2,3,3,1,6,8,0,0`,
    `"a,b",10,-2,11,7.0000,0,0,0,8,2,0,2,1,1`,
    `"a,b",10,-2,12,0.5000,2,1,3,3,1,8,10,0,0`,
    `"a,b",10,-2,12,7.0000,0,0,0,9,1,0,2,1,0`,
  ]
}

// The time in a line of means, which has to be that in a single trial's line too.
fn printed_time(moment: F64) -> Text {
  results = results_of("any", 10, -2, three_trials(), [moment, 1e100])
  time = as_csv(results, is_each: false).split(',').list()[3]
  expect as_csv(results, is_each: true).split(',').list()[4] == time
  time
}

type Digits = Int where it > 0
type Decade = Int where -323 <= it <= 99

test "a moment above 0 prints as the nearest time that its form has, and never as zero" (
  digits: Digits,
  decade: Decade,
) {
  moment = F64.from_decimal(digits, decade + 1 - "{digits}".size)
  time = printed_time(moment)
  read_back = time.to_float() else panic("a time is a number")
  expect read_back > 0.0
  if moment.to_fixed(4).to_float() is some(fixed) and fixed >= 0.01 {
    expect time == moment.to_fixed(4)
    return
  }

  expect time.size > 8 and time[0] is '1'..='9' and time[1] == '.' and time[6] == 'e'
  power = time[7..].to_int() else panic("the power is a number")
  expect time[7..] == "{power}"

  // Half of the last decimal, and what reading it back may round off.
  allowed = F64.from_decimal(5, power - 5) + (moment.nextafter(1.0) - moment) * 2.0
  expect (read_back - moment).abs() <= allowed
}
