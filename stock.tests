fn amounts(take pairs: List<(Text, Amount)>) -> Amounts { Map.of_pairs(pairs) }

fn stock_of(memory_gb: Amount) -> Stock {
  var stock = Stock()
  stock.set_total("memory_gb", memory_gb)
  stock
}

test "there's room for all that's left, and no more" {
  var stock = stock_of(128)
  stock.hold("a", amounts([("memory_gb", 96)]))
  expect (stock.total("memory_gb"), stock.held("memory_gb"), stock.left("memory_gb"))
    == (128, 96, 32)
  expect stock.has_room_for(amounts([("memory_gb", 32), ("gpus", 0)]))
  expect not stock.has_room_for(amounts([("memory_gb", 33)]))
  expect not stock.has_room_for(amounts([("memory_gb", 1), ("Memory_gb", 1)]))
}

test "a new total keeps what's held" {
  var stock = stock_of(128)
  stock.hold("a", amounts([("memory_gb", 96)]))
  stock.set_total("memory_gb", 100)
  expect stock.left("memory_gb") == 4 and stock.held("memory_gb") == 96
}

test "releasing a name undoes holding it, even if it took 0 of what was never stocked" {
  var stock = stock_of(128)
  usage = amounts([("gpus", 0), ("memory_gb", each(0, 1, 128))])
  stock.hold("a", usage)
  expect stock.held_names() == ["a"] and stock.taken_by("a") == usage
  expect stock.release("a") and stock == stock_of(128)
  expect not stock.release("a") and stock.taken_by("a") is none
}

test "a stock prints its totals and its holdings" {
  var stock = stock_of(128)
  stock.hold("a", amounts([("memory_gb", 96)]))
  expect "{stock}"
    == `Stock { totals: Map { "memory_gb": 128 }, holdings: Map { "a": Map { "memory_gb": 96 } } }`
}
