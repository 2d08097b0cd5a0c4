// The keys that may rule out a door in some branch. A key is left out only if every zone that it
// gives misses the branch, so a search among the neighbors finds what one of the whole plan would.
import ./cutting { Depth }
import ./plan { Plan }
import ./space { Depths, Excluder, only }
import ./zones { NewKey }

// By their places in the plan's lists.
pub data Neighbors { keys: List<Size>, retired: List<Size> }

pub fn Neighbors.everyone(plan: Plan) -> Neighbors {
  Neighbors {
    keys: List.filled_by(plan.keys.size, at => Size(at)),
    retired: List.filled_by(plan.retired.size, at => Size(at)),
  }
}

// Those that are still neighbors, given that the door will have these cuts in these positions.
pub fn Neighbors.near(
  self,
  plan: Plan,
  door: NewKey,
  cuts: [Depth],
  positions: [Size],
) -> Neighbors {
  Neighbors {
    keys: @keys.filter(at => {
      var probe = Probe { cuts, positions }
      door.avoid(edit probe, plan.keys[at])
      probe.is_hit
    }),
    retired: @retired.filter(at => {
      var probe = Probe { cuts, positions }
      door.avoid_retired(edit probe, plan.retired[at])
      probe.is_hit
    }),
  }
}

// Stands in for a search, and only notes whether a zone may hold a row that has these cuts in these
// positions.
type Probe { cuts: [Depth], positions: [Size], is_hit: Bool = false }

Probe is Excluder {
  fn exclude(edit self, radius: Size, depths_at: fn(Size) -> Depths) {
    if @is_hit { return }

    // To get out of the zone, the cuts have to miss it more than `slack` times. These neighbors
    // have passed all but the last position already, so that's the likeliest to miss.
    var slack: Int = radius, untried = @positions.size
    while untried > slack {
      untried -= 1
      at = @positions[untried]
      if (depths_at(at) & only(@cuts[at])) == 0 { slack -= 1 }
      if slack < 0 { return }
    }

    @is_hit = true
  }
}
