// How much room each branch of a plan has left for door keys.
import ./candidates
import ./keys { Key }
import ./naming { Namer }
import ./plan { Plan }

// A master's own part of the plan, without the branches below it.
pub data Branch {
  master: Key,
  // The keys that could each be added, if no other were.
  candidates: Int,
  // Keys that can all be added, together with those found for every other branch.
  found: List<Key> = [],
  has_more: Bool = false,  // whether the search stopped with another key in sight
}

// The branches take turns, so that none uses up its neighbors' room first. It stops at `max_found`
// keys in all.
pub fn survey(plan: Plan, max_found: Size) -> List<Branch> {
  masters = plan.keys.filter(key => key.is_master())
  var searches = masters.map(master => candidates.for_door(plan, master))
  var branches = List.filled_by(masters.size, at => {
    Branch { master: masters[at], candidates: searches[at].count() }
  })

  var trial = copy plan, namer = Namer(plan)
  var turns = Deque<Size>()
  for at in 0..masters.size { turns.push_back(at) }
  while turns.pop_front() is some(at) {
    cuts = searches[at].next() else continue
    if trial.keys.size - plan.keys.size == max_found {
      branches[at].has_more = true
      continue
    }

    key = Key(namer.door(masters[at].name), :door, cuts, masters[at], is_reserved: true)
    trial.add_found(key)
    branches[at].found.push(key)
    turns.push_back(at)
    for waiting in turns { searches[waiting].avoid(key) }
  }

  branches
}
