// One key of a plan, and how it bears on another.
//
// Each key stands for a lock too, which is pinned for that key and for the masters above it. A
// master may have no door of its own, but whatever opens its lock opens every door below it.
import ./cutting { Cuts, Depth }

// A name is one word of a plan file, and is safe to print.
pub type Name = Text where is_name(it), "has to be one word, with no #"

fn is_name(word: Str) -> Bool {
  not word.is_empty()
    and word.char_list().all(c => c != '#' and not c.is_space() and not c.is_unsafe_to_print())
}

// Floors and tenants are masters too. New tenants are spread over the floors.
pub type Kind = master | floor | tenant | door

pub data Key {
  name: Name,
  kind: Kind,
  cuts: Cuts,
  masters: List<Cuts>,  // from the top down
  // For each position, whether all of this key's branch has its cut there. A door is a branch of
  // one key, so it shares them all.
  shares: List<Bool>,
  is_reserved: Bool,  // set aside, but not yet sent to the locksmith
} where shares.size == cuts.size, every master in masters { master.size == cuts.size }

pub fn Key.is_master(self) -> Bool { @kind != :door }

pub spec fn Key.as_issued(self) -> Key { Key { ..self, is_reserved: false } }

pub fn Key.positions_where(self, is_shared: Bool) -> List<Size> {
  List.filled_by(@shares.size, at => Size(at)).filter(at => @shares[at] == is_shared)
}

// The keys of a plan all differ, so their cuts identify them.
pub fn Key.is_above(self, other: Key) -> Bool { other.masters.has(@cuts) }

// Whether the other key is this one, or is below it.
pub fn Key.heads(self, other: Key) -> Bool { other.cuts == @cuts or @is_above(other) }

// The keys that this key's lock is pinned for. They're also the masters of a key directly below it.
pub fn Key.chain(self) -> List<Cuts> { @masters + [@cuts] }

pub fn Key.is_directly_above(self, other: Key) -> Bool {
  claim result == (other.masters == @masters + [@cuts])

  other.masters.size == @masters.size + 1
    and other.masters[@masters.size] == @cuts
    and other.masters[..@masters.size] == @masters
}

pub spec fn Key.is_door_of(self, master: Key) -> Bool {
  @kind == :door and @masters == master.masters + [master.cuts]
}

pub spec fn Key.reserved_doors(self, keys: [Key]) -> Int {
  keys.count(key => key.is_reserved and key.is_door_of(self))
}

pub spec fn Key.lock_accepts(self, cuts: [Depth]) -> Bool {
  cuts.size == @cuts.size and every at in 0..cuts.size {
    cuts[at] == @cuts[at] or any master in @masters { cuts[at] == master[at] }
  }
}

// Each pin stack works by itself, so a lock opens for any mix of the cuts that it's pinned for.
pub fn Key.is_opened_by(self, cuts: [Depth]) -> Bool {
  require cuts.size == @cuts.size
  claim result == @lock_accepts(cuts)

  for at, depth in cuts {
    if depth != @cuts[at] and not @masters.any(master => master[at] == depth) { return false }
  }

  true
}

pub spec fn Key.encloses(self, other: Key) -> Bool {
  other.cuts.size == @cuts.size and every at in 0..@cuts.size {
    if @shares[at] { other.shares[at] and other.cuts[at] == @cuts[at] }
  }
}

// Returns the first position that this master shares and the other key doesn't keep.
pub fn Key.first_unshared(self, other: Key) -> Size? {
  require other.cuts.size == @cuts.size
  claim (result is none) == @encloses(other)

  for at, is_shared in @shares {
    if is_shared and not (other.shares[at] and other.cuts[at] == @cuts[at]) { return at }
  }

  none
}

// Whether these cuts are this key's in every position that it shares.
pub fn Key.has_in_branch(self, cuts: [Depth]) -> Bool {
  require cuts.size == @cuts.size

  every at, is_shared in @shares { not is_shared or cuts[at] == @cuts[at] }
}

pub spec fn Key.is_disjoint_from(self, other: Key) -> Bool {
  other.cuts.size == @cuts.size and any at in 0..@cuts.size {
    @shares[at] and other.shares[at] and @cuts[at] != other.cuts[at]
  }
}

// Whether some row of cuts would fit both keys' branches.
pub fn Key.overlaps(self, other: Key) -> Bool {
  require other.cuts.size == @cuts.size
  claim result == not @is_disjoint_from(other)

  for at, is_shared in @shares {
    if is_shared and other.shares[at] and @cuts[at] != other.cuts[at] { return false }
  }

  true
}

// Makes a key below `parent`. It shares these positions, counted from 0, and those of its parent.
pub fn Key.new(
  name: Name,
  kind: Kind,
  cuts: Cuts,
  parent: read Key?,
  positions: [Size] = [],
  is_reserved: Bool = false,
) -> Key {
  claim result.name == name and result.kind == kind and result.cuts == cuts
  claim result.is_reserved == is_reserved
  claim result.masters == if parent is some(master) { master.masters + [master.cuts] } else { [] }
  claim every at, is_shared in result.shares {
    is_inherited = parent is some(master) and master.shares.get(at) == true
    is_shared == (kind == :door or positions.has(at) or is_inherited)
  }

  var shares = List.filled_by(cuts.size, at => kind == :door or positions.has(at))
  var masters = List<Cuts>()
  if parent is some(master) {
    masters = master.chain()
    for at, is_shared in master.shares {
      if is_shared { shares[at] = true }
    }
  }

  Key { name, kind, cuts, masters, shares, is_reserved }
}
