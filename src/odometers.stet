// Counts through the combinations. A variation gets a wheel only when a run reaches it, which is
// why one inside an unchosen alternative can't multiply the runs.
import ./combinations { Pick, are_in_step }
import ./ordering { is_follower, is_last, is_one_turn_on, start_from }

pub type Odometer {
  // The positions that the first wheels take. Any after those start from 0.
  pub readonly starts: List<Size> = [],
  wheels: List<Wheel> = [],
  link_positions: Map<Text, Size> = Map(),
  // The picks that the current combination has made so far.
  pub readonly picks: ProofOnly<List<Pick>> = proof_only([]),
}
  claim are_in_step(@picks) and start_from(@picks, @starts)
  claim @wheels.size == @picks.size and every at, wheel in @wheels {
    wheel.position == @picks[at].position
      and wheel.size == @picks[at].size
      and wheel.follows == is_follower(@picks, at)
  }
  claim every link, _ in @link_positions {
    any pick in @picks { pick.link == link }
  }
  claim every pick in @picks {
    if pick.link is some(link) { @link_positions.get(link) == pick.position }
  }

// A follower takes its position from an earlier wheel with the same link, and never turns by
// itself.
type Wheel { position: Size, size: Size, follows: Bool } where position < size

pub fn Odometer.new() -> Odometer {
  claim result.picks.is_empty() and result.starts.is_empty()

  Odometer {}
}

// Returns which of `size` options the current combination takes.
pub fn Odometer.pick(edit self, size: Size, link: Text?) -> Size {
  claim result < size and @picks == old @picks + [Pick { position: result, size, link }]
  claim @starts == old @starts

  // A link takes one position, and no later pick in this combination moves it.
  claim if link is some(linked) { @link_positions.get(linked) == result }
  claim every linked, taken in old @link_positions { @link_positions.get(linked) == taken }

  var position: Size = @starts.get(@wheels.size) else 0, follows = false
  if link is some(name) {
    follows = @link_positions.has(name)
    position = @link_positions.get_or_insert(name, position)
  }

  @wheels.push(Wheel { position, size, follows })
  @picks = proof_only(@picks + [Pick { position, size, link }])
  position
}

// Moves to the next combination, or returns false after the last. The wheels after the one that
// turns are dropped, since its new position may lead to different variations.
pub fn Odometer.advance(edit self) -> Bool {
  claim if result {
    @picks.is_empty() and is_one_turn_on(old @picks, @starts)
  } else {
    is_last(old @picks)
  }

  turning = @wheels.find_last_where(wheel => not wheel.follows and wheel.position + 1 < wheel.size)
    else return false
  @starts = @wheels[..=turning].map(wheel => wheel.position)
  @starts[turning] += 1
  @wheels.clear()
  @link_positions.clear()
  @picks = proof_only([])
  true
}
