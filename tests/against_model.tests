// Runs of random calls, each of which has to get the model's answers.

import fdpass { Limits, Refusal }
import random
import ./pair { Call, Outcome, Pair, Pick }
import ./random_calls { random_allowance_call, random_call, random_loan_call, random_pick }

test "any calls, under any limits, get the model's answers" (
  limits: Limits,
  calls: List<(Pick, Call)>,
) {
  var pair = Pair.new(limits)
  for caller in 0..3 { pair.call(Pick(caller), :connect(2)) }
  for (caller, call) in calls { pair.call(caller, call) }
  pair.expect_nothing_leaks()
}

// Makes 300 runs of 400 calls, and returns the outcomes that came up.
fn long_runs(
  limits_for: fn(Size) -> Limits,
  next_call: fn(edit random.Rng) -> Call,
) -> Set<Outcome> {
  var rng = random.new(1), seen = Set<Outcome>()
  for run in 0..300 {
    var pair = Pair.new(limits_for(run))
    for _ in 0..400 { pair.call(random_pick(edit rng), next_call(edit rng)) }
    pair.expect_nothing_leaks()
    seen.add_all(pair.seen)
  }

  seen
}

const loan_refusals: List<Refusal> = [:borrowed, :read_only, :recalled]

test "long runs without loans get the model's answers, and reach each refusal and hard case" {
  set_time_limit(120s)
  seen = long_runs(run => Limits { max_messages: 4, max_bytes: 14 + run }, random_call)
  for refusal in Refusal.all {
    expect seen.has(:refused(refusal)) == not loan_refusals.has(refusal)
  }

  expect seen.has(:truncated_channel)
  expect seen.has(:several_groups)
  expect seen.has(:group_and_survivor)
}

test "long runs with loans get the model's answers, and reach each refusal and hard case" {
  set_time_limit(120s)
  seen = long_runs(
    run => Limits { max_messages: 4, max_bytes: 14 + run, max_waiting_descriptors: 2 + run % 12 },
    random_loan_call,
  )
  for refusal in Refusal.all { expect seen.has(:refused(refusal)) }
  expect seen.has(:recalled_file)
  expect seen.has(:truncated_and_withdrawn)
}

test "long runs where allowances change get the model's answers, and reach each hard case" {
  set_time_limit(120s)
  seen = long_runs(_ => Limits { max_messages: 4 }, random_allowance_call)
  expect seen.has(:set_below_in_flight)
  expect seen.has(:set_to_in_flight)
  expect seen.has(:refused(:over_allowance))
}

test "a long run from any seed gets the model's answers" (seed: u32) {
  set_time_limit(120s)
  var rng = random.new(seed), pair = Pair.new(Limits { max_messages: 4, max_bytes: 40 })
  for _ in 0..200 { pair.call(random_pick(edit rng), random_call(edit rng)) }
  pair.expect_nothing_leaks()
}

// The runs above seldom have enough descriptors at one end to meet that limit.
test "a long run where few descriptors may wait at an end gets the model's answers" (seed: u32) {
  set_time_limit(120s)
  var rng = random.new(seed)
  var pair = Pair.new(Limits { max_waiting_descriptors: rng.below(6) })
  for _ in 0..200 { pair.call(random_pick(edit rng), random_call(edit rng)) }
  pair.expect_nothing_leaks()
}
