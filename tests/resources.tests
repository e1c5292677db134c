import matchmaker { AmountError, Party }

test "an amount is 0 until it's stated, and stating it again replaces it" {
  amount = each(0, 64, Int.max_value())
  var party = Party("oak")
  expect party.stock.total("memory_gb") == 0 and party.stock.left("memory_gb") == 0

  for stated in [128, amount] {
    party.set_stock("memory_gb", stated)
    party.use("watts", stated)
  }

  expect party.stock.total("memory_gb") == amount and party.stock.left("memory_gb") == amount
  expect party.usage.size == 1 and party.usage["watts"] == amount
  expect party.stock.left("Memory_gb") == 0 and party.attributes.is_empty()
}

test "a negative amount is refused, and changes nothing" {
  (resource, amount) = (each("memory_gb", "gpus"), each(-1, Int.min_value()))
  var party = Party("oak")
  party.set_stock("memory_gb", 128)
  party.use("memory_gb", 1)
  before = copy party
  expect party.set_stock(resource, amount) fails :negative(_)
  expect party.use(resource, amount) fails :negative(_)
  expect party == before
}

expect "{AmountError.negative("memory gb")}" == `an amount of "memory gb" can't be negative`

expect "{AmountError.below_held("gpus", 2)}"
  == "the stock of gpus can't be less than the 2 that's held"

// A caller can still write a party as a record, and print it.
expect "{Party { name: "oak" }}".starts_with(`Party { name: "oak", `)
