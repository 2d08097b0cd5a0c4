// The order in which a floor gives out branches. It has two steps:
//
// 1. The floor goes round its own layouts, until a whole round finds nothing.
// 2. Only then does it follow the layout of each master on it. Then it starts again.
import ./keys { Key }
import ./plan { Plan }

// The positions that a tenant's master shares, besides those of its floor.
pub type Layout = List<Size>

pub data Layouts { own: List<Layout>, followed: List<Layout> }

// One of a floor's layouts, by its place in either list.
pub type Place = own(Size) | followed(Size)

// If a layout is named, it's the only one.
pub fn Layouts.new(plan: Plan, floor: Key, named: Layout?) -> Layouts {
  claim if named is some(layout) { result.are_just(layout) }

  if named is some(layout) { return Layouts { own: [layout], followed: [] } }
  Layouts { own: own_layouts(floor), followed: followed_layouts(plan, floor) }
}

pub spec fn Layouts.are_just(self, layout: Layout) -> Bool {
  @own == [layout] and @followed.is_empty()
}

// A floor's small branches lead, because they leave the most room for later, and none is the whole
// floor.
fn own_layouts(floor: Key) -> List<Layout> {
  free = floor.positions_where(is_shared: false)
  var layouts = List<Layout>()
  for size in reverse 1..free.size { layouts.push(copy free[..size]) }
  layouts
}

// A master that shares other positions may cut across all of a floor's own branches, and leave room
// only for more that are laid out like it.
fn followed_layouts(plan: Plan, floor: Key) -> List<Layout> {
  masters = plan.keys.filter(key => key.is_master() and floor.is_directly_above(key))
  masters.map(master => master.positions_where(is_shared: true))
}

pub fn Layouts.at(self, place: Place) -> read Layout {
  match place {
    :own(at) => @own[at]
    :followed(at) => @followed[at]
  }
}

// Returns none if the floor can't be divided.
pub fn Layouts.first(self) -> Place? {
  if not @own.is_empty() { return :own(0) }
  if not @followed.is_empty() { :followed(0) } else { none }
}

// Every layout, in the order to try them once this one has no more. That includes this one itself,
// since a branch that was too small may get a better master now that its neighbors are placed.
pub fn Layouts.after(self, place: Place) -> List<Place> {
  own = List.filled_by(@own.size, at => Place.own(at))
  followed = List.filled_by(@followed.size, at => Place.followed(at))
  match place {
    // Step 1 needs a whole round from here, or a followed branch could cut across room in it.
    :own(at) => own[at + 1..] + own[..=at] + followed
    // Step 2 goes on to its end, and then both steps start again.
    :followed(at) => followed[at + 1..] + own + followed[..=at]
  }
}
