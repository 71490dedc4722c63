// The order in which an odometer counts, and why it passes over no combination.
import json { Tree }
import ./combinations {
  Field, Pick, are_in_step, gives, items_give, member_gives, members_give, weight, weight_of,
  weight_of_all,
}
import ./templates { Member, Template }

part proofs/forks

// The two make the same picks up to here, and then take different positions in the same variation.
pub spec fn fork_at(first: [Pick], second: [Pick], at: Int) -> Bool {
  0 <= at < min(first.size, second.size)
    and (every earlier in 0..at { first[earlier] == second[earlier] })
    and first[at].size == second[at].size
    and first[at].link == second[at].link
    and first[at].position != second[at].position
}

pub spec fn precedes(first: [Pick], second: [Pick]) -> Bool {
  any at in 0..first.size {
    fork_at(first, second, at) and first[at].position < second[at].position
  }
}

pub spec fn are_comparable(first: [Pick], second: [Pick]) -> Bool {
  first == second or any at in 0..first.size { fork_at(first, second, at) }
}

// An earlier pick has the same link, and so has settled this one's position.
pub spec fn is_follower(picks: [Pick], at: Int) -> Bool {
  require 0 <= at < picks.size

  picks[at].link is not none and any earlier in 0..at { picks[earlier].link == picks[at].link }
}

pub spec fn can_turn(picks: [Pick], at: Int) -> Bool {
  require 0 <= at < picks.size

  not is_follower(picks, at) and picks[at].position + 1 < picks[at].size
}

pub spec fn is_last(picks: [Pick]) -> Bool {
  every at in 0..picks.size { not can_turn(picks, at) }
}

// Each pick that's free takes its position from `starts`, or 0 once those run out.
pub spec fn start_from(picks: [Pick], starts: [Size]) -> Bool {
  every at in 0..picks.size {
    is_follower(picks, at) or picks[at].position == (starts.get(at) else 0)
  }
}

// `starts` turns the last pick that can turn, and keeps the ones before it.
pub spec fn is_one_turn_on(picks: [Pick], starts: [Size]) -> Bool {
  turning = starts.size - 1
  0 <= turning < picks.size
    and can_turn(picks, turning)
    and starts[turning] == picks[turning].position + 1
    and (every at in 0..turning { starts[at] == picks[at].position })
    and every at in turning + 1..picks.size { not can_turn(picks, at) }
}

pub proof fn a_turn_goes_forward(last: [Pick], starts: [Size], next: [Pick]) {
  require are_in_step(last), are_in_step(next), are_comparable(last, next)
  require is_one_turn_on(last, starts), start_from(next, starts)
  claim fork_at(last, next, starts.size - 1)
    and next[starts.size - 1].position == last[starts.size - 1].position + 1
}

pub proof fn a_turn_skips_nothing(last: [Pick], starts: [Size], next: [Pick], other: [Pick]) {
  require are_in_step(last), are_in_step(next), are_in_step(other), are_comparable(last, next)
  require is_one_turn_on(last, starts), start_from(next, starts)
  claim not (precedes(last, other) and precedes(other, next))
}

pub proof fn order_is_transitive(first: [Pick], second: [Pick], third: [Pick]) {
  require precedes(first, second), precedes(second, third)
  claim precedes(first, third)
}
