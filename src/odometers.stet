// Counts through the combinations. A variation gets a wheel only when a run reaches it, which is
// why one inside an unchosen alternative can't multiply the runs.

pub type Odometer {
  // The positions that the first wheels take. Any after those start from 0.
  starts: List<Size> = [],
  wheels: List<Wheel> = [],
  link_positions: Map<Text, Size> = Map(),
}

// A follower takes its position from an earlier wheel with the same link, and never turns by
// itself.
type Wheel { position: Size, size: Size, is_follower: Bool } where position < size

pub fn Odometer.new() -> Odometer { Odometer {} }

// Returns which of `size` options the current combination takes.
pub fn Odometer.pick(edit self, size: Size, link: Text?) -> Size {
  // A link takes one position, and no later pick in this combination moves it.
  claim if link is some(linked) { @link_positions.get(linked) == result }
  claim every linked, taken in old @link_positions { @link_positions.get(linked) == taken }

  var position: Size = @starts.get(@wheels.size) else 0, is_follower = false
  if link is some(name) {
    is_follower = @link_positions.has(name)
    position = @link_positions.get_or_insert(name, position)
  }

  @wheels.push(Wheel { position, size, is_follower })
  position
}

// Moves to the next combination, or returns false after the last. The wheels after the one that
// turns are dropped, since its new position may lead to different variations.
pub fn Odometer.advance(edit self) -> Bool {
  turning = @wheels.find_last_where(
    wheel => not wheel.is_follower and wheel.position + 1 < wheel.size
  ) else return false
  @starts = @wheels[..=turning].map(wheel => wheel.position)
  @starts[turning] += 1
  @wheels.clear()
  @link_positions.clear()
  true
}
