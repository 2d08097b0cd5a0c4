// Plans for the other tests to share.

pub const small_office = """
  cuts 4
  depths 1-6
  max-step 4
  min-difference 1

  master Building 1414
  floor  Ground   2414 under Building shares 1
  floor  Upstairs 3414 under Building shares 1
  tenant Acme     2514 under Ground shares 2  # since 2019
  door   Acme.1   2525 under Acme
  retired 2536

  """

pub const example_office: Str = embed "../examples/office.plan"

// The example plan, with these doors after Acme.1.
pub fn office_with(doors: Str) -> Text {
  example_office.replace("under Acme\n", "under Acme\n{doors}")
}

pub const more_of_acme = """
  reserved door Acme.2 574810 under Acme
  door   Acme.3   574827 under Acme  # server room

  """

pub const corner_shop = """
  cuts 3
  depths 1-4
  max-step 2
  min-difference 1
  master House 232
  tenant Shop 332 under House shares 1
  reserved door Store 311 under Shop

  """
