fn building() -> Key { Key("Building", :master, [1, 1, 1, 1], none) }
fn floor() -> Key { Key("Floor", :floor, [3, 1, 1, 1], building(), [0]) }
fn office() -> Key { Key("Office", :door, [3, 5, 5, 5], floor()) }

test "a door opens for its key, its masters and any mix of them" {
  expect office().is_opened_by([3, 5, 5, 5])
  expect office().is_opened_by([3, 1, 1, 1])
  expect office().is_opened_by([1, 1, 1, 1])
  expect office().is_opened_by([1, 5, 1, 5])
  expect not office().is_opened_by([3, 5, 5, 4])
  expect not office().is_opened_by([5, 5, 5, 5])
}

test "a key knows the masters above it" {
  expect building().is_above(office()) and not building().is_directly_above(office())
  expect floor().is_above(office()) and floor().is_directly_above(office())
  expect not office().is_above(floor()) and not floor().is_above(floor())
}

test "a master passes its shared positions down" {
  tenant = Key("Tenant", :tenant, [3, 1, 4, 1], floor(), [2])
  expect tenant.shares == [true, false, true, false]
  expect floor().first_unshared(tenant) is none
  expect tenant.first_unshared(office()) == 2
}

test "branches overlap unless they differ in a position that both share" {
  expect not floor().overlaps(Key("Other", :floor, [4, 1, 1, 1], building(), [0]))
  expect floor().overlaps(Key("Other", :floor, [4, 2, 1, 1], building(), [1]))
}

expect Name.of(each("Floor-1", "Büro.2")) is not none
expect Name.of(each("", "a b", "a\nb", "a#b", "a\u{1b}b")) is none
