// Names for new keys.
import ./keys { Name }
import ./plan { Plan }

pub type Namer { taken: Set<Text>, last_numbers: Map<Text, Int> = Map() }

pub fn Namer.new(plan: Plan) -> Namer {
  Namer { taken: Set.of(plan.keys.map(key => Text(key.name))) }
}

// Returns the next of Acme.1, Acme.2 and so on that isn't taken.
pub fn Namer.door(edit self, master: Name) -> Name { @numbered("{master}.") }

// Returns the next of Tenant-1, Tenant-2 and so on that isn't taken.
pub fn Namer.tenant(edit self, stem: Name) -> Name { @numbered("{stem}-") }

fn Namer.numbered(edit self, prefix: Str) -> Name {
  edit number = @last_numbers.get_or_insert(prefix, 0)
  loop {
    number += 1
    name = "{prefix}{number}"
    if @taken.add(name) { return Name(name) }
  }
}
