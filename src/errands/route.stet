// Finding the way to the nearest of some goals, one step at a time.
import ../hex { Direction, Place }
import ../senses { Senses }

// The side that's fewest steps from any goal. Ties go to one with no bee, and then the lowest
// number.
pub fn best_side(felt: Senses, goals: [Place]) -> Direction {
  claim hex.step(felt.underfoot.place, result) is some(chosen) and every side: Direction {
    if hex.step(felt.underfoot.place, side) is some(other) {
      (steps_to_goal(chosen, goals), has_bee(felt, chosen), Int(result))
        <= (steps_to_goal(other, goals), has_bee(felt, other), Int(side))
    }
  }

  // She never wanders: each step leaves her closer to a goal than she was.
  claim if not goals.has(felt.underfoot.place) {
    hex.step(felt.underfoot.place, result) is some(chosen)
      and steps_to_goal(chosen, goals) < steps_to_goal(felt.underfoot.place, goals)
  }

  prove every goal: Place { hex.has_step_toward(felt.underfoot.place, goal) } by {
    hex.some_side_is_closer(felt.underfoot.place, goal)
  }

  ranks = Direction.all.filter_map(side => {
    next = try hex.step(felt.underfoot.place, side)
    is_crowded = felt.beside.any(touch => touch.place == next and touch.bee is not none)
    (side, (steps_to_goal(next, goals), is_crowded, Int(side)))
  })

  (side, _) = ranks.min_by(((_, rank)) => rank) else panic("every cell has a neighbor")
  side
}

fn steps_to_goal(from: Place, goals: [Place]) -> Int {
  claim any goal in goals { hex.distance(from, goal) == result }
  claim every goal in goals { result <= hex.distance(from, goal) }

  goals.map(goal => hex.distance(from, goal)).min() else panic("an errand ends once it has no goal")
}

spec fn has_bee(felt: Senses, place: Place) -> Bool {
  any touch in felt.beside { touch.place == place and touch.bee is not none }
}
