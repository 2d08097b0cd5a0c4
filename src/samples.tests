// Plans for the other tests to share.

pub const small_office = """
  cuts 4
  depths 1-6
  max-step 4
  min-difference 1

  master Building 1414
  floor  Ground   2414 under Building shares 1
  floor  Upstairs 3414 under Building shares 1
  tenant Acme     2514 under Ground shares 2  # since 2019
  door   Acme.1   2525 under Acme
  retired 2536

  """

pub const example_office: Str = embed "../examples/office.plan"
