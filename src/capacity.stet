// How much room each branch of a plan has left for door keys.
import ./candidates { Candidates }
import ./cutting { Cuts }
import ./keys { Key }
import ./naming { Namer }
import ./plan { Plan }

// Where `count` stops unless it's told otherwise, and so how far `issue` follows it.
pub const default_max_found = 5000

// A master's own part of the plan, without the branches below it.
pub data Branch {
  master: Key,
  // The keys that could each be added, if no other were.
  candidates: Int,
  // Keys that can all be added, together with those found for every other branch.
  found: List<Key> = [],
  has_more: Bool = false,  // whether the search stopped with another key in sight
}

// Finds door keys for all the branches, which take turns so that none uses up its neighbors' room
// first.
//
// Nothing is saved between a count and an issue, so both work out this same sequence from the plan.
// Issuing a branch's first key of the sequence has to leave the rest of it as it was. That's why
// the turn goes to the branch with the fewest doors, whether they're issued, reserved or just
// found: the issued key then fills the very turn that found it, and it fits every earlier one.
type Rota {
  masters: List<Key>,
  searches: List<Candidates>,  // for each master
  door_counts: List<Size>,     // for each master
  open: List<Size>,            // the masters that haven't run out yet, in the plan's order
}

fn Rota.new(plan: Plan) -> Rota {
  masters = plan.keys.filter(key => key.is_master())
  doors = plan.keys.filter(key => not key.is_master())
  Rota {
    searches: masters.map(master => candidates.for_door(plan, master)),
    door_counts: masters.map(master => doors.count(door => master.is_directly_above(door))),
    open: List.filled_by(masters.size, at => Size(at)),
    masters,
  }
}

// Returns the master whose turn it is, and the cuts of its new door.
fn Rota.next(edit self) -> (Size, Cuts)? {
  loop {
    turn = try @open.find_min_by(at => @door_counts[at])
    at = @open[turn]
    if @searches[at].next() is some(cuts) {
      @door_counts[at] += 1
      key = Key(@masters[at].name, :door, cuts, @masters[at])
      for waiting in @open { @searches[waiting].avoid(key) }
      return (at, cuts)
    }

    _ = @open.remove(turn)
  }
}

// Stops at `max_found` keys in all.
pub fn survey(plan: Plan, max_found: Size) -> List<Branch> {
  var rota = Rota(plan)
  var branches = List.filled_by(rota.masters.size, at => {
    Branch { master: rota.masters[at], candidates: rota.searches[at].count() }
  })

  var trial = copy plan, namer = Namer(plan)
  for _ in 0..max_found {
    (at, cuts) = rota.next() else break
    edit branch = branches[at]
    key = Key(namer.door(branch.master.name), :door, cuts, branch.master, is_reserved: true)
    trial.add_found(key)
    branch.found.push(key)
  }

  for at in rota.open { branches[at].has_more = rota.searches[at].next() is not none }
  branches
}

// The first `count` keys that `survey` finds for this master, or all of them if it finds fewer.
pub fn share_of(plan: Plan, master: Key, count: Size, max_found: Size) -> List<Cuts> {
  claim result.size <= count

  var rota = Rota(plan), share = List<Cuts>()
  own = rota.masters.find_where(key => key.cuts == master.cuts)
    else panic("the master isn't in the plan")
  for _ in 0..max_found {
    if share.size == count or not rota.open.has(own) { break }
    (at, cuts) = rota.next() else break
    if at == own { share.push(cuts) }
  }

  share
}
