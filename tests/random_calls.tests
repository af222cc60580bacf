// Three ways to choose the next call of a random run.

import fdpass { Quota }
import random
import ./pair { Call, Pick }

pub fn random_pick(edit rng: random.Rng) -> Pick { Pick(rng.below(256)) }

// The weights favor mailing and closing, which is how channels get trapped.
pub fn random_call(edit rng: random.Rng) -> Call {
  pick = random_pick(edit rng)
  match rng.below(100) {
    0 => :exit
    1..=3 => :restart(Quota { table_size: rng.below(12), allowance: rng.below(24) })
    4..=7 => :open
    8 => :file(pick)
    9..=20 => :connect(pick)
    21..=45 => :close(pick)
    46..=85 =>
      :send(pick, random_pick(edit rng), List.filled_by(rng.below(4), _ => random_pick(edit rng)))
    86..=94 => :receive(pick, none)
    95..=96 => :receive(pick, rng.below(3))
    else => :sweep
  }
}

// These weights favor files and loans, and keep the channels open for longer.
pub fn random_loan_call(edit rng: random.Rng) -> Call {
  pick = random_pick(edit rng)
  picks = List.filled_by(rng.below(4), _ => random_pick(edit rng))
  match rng.below(100) {
    0..=7 => :open
    8..=11 => :file(pick)
    12..=36 => :lend(pick, random_pick(edit rng), picks, rng.below(2) == 0)
    37..=51 => :send(pick, random_pick(edit rng), picks)
    52..=71 => :receive(pick, none)
    72..=76 => :recall(pick % 4)
    else => random_call(edit rng)
  }
}

// The allowances are small, so that they're often near what's in flight.
pub fn random_allowance_call(edit rng: random.Rng) -> Call {
  if rng.below(8) == 0 { :set_allowance(rng.below(8)) } else { random_loan_call(edit rng) }
}
