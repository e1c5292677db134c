// What a party has in stock, and what it uses of a partner's.
part of matchmaker

pub type Amount = stocks.Amount
pub type Amounts = stocks.Amounts
pub type Stock = stocks.Stock

// Each case names the resource, and `below_held` also says how much of it is held.
pub type AmountError = negative(Text) | below_held(Text, Amount)

// States how much of a resource the party has in all, including what it holds.
pub fn Party.set_stock(edit self, resource: Str, amount: Int) fails AmountError {
  claim fails == (amount < (old @stock).held(resource))
  claim if fails { identical(self, old self) }
  claim if succeeds { @stock.total(resource) == amount }
  claim every other: Text {
    other == resource or @stock.total(other) == (old @stock).total(other)
  }

  claim every name: Text {
    identical(@stock.taken_by(name), (old @stock).taken_by(name))
  }

  claim identical(self, Party { ..old self, stock: @stock })

  if amount < 0 { fail AmountError.negative(resource) }
  held = @stock.held(resource)
  if amount < held { fail AmountError.below_held(resource, held) }
  @stock.set_total(resource, amount)
}

// States how much of a partner's resource the party uses. That doesn't change what it has already
// taken from an offer.
pub fn Party.use(edit self, resource: Str, amount: Int) fails AmountError {
  claim fails == (amount < 0)
  claim if fails { identical(self, old self) }
  claim if succeeds { amount_of(@usage, resource) == amount }
  claim every other: Text {
    other == resource or @usage.get(other) == (old @usage).get(other)
  }

  claim @usage.keys()
    == if fails or (old @usage).has(resource) {
      (old @usage).keys()
    } else {
      (old @usage).keys() + [resource]
    }

  claim identical(self, Party { ..old self, usage: @usage })

  if amount < 0 { fail AmountError.negative(resource) }
  @usage[resource] = amount
}

// Whether each party has room for all that the other uses.
fn have_room(a: Party, b: Party) -> Bool {
  a.stock.has_room_for(b.usage) and b.stock.has_room_for(a.usage)
}

// What it means to have room, for the claims.
pub spec fn fits(usage: Amounts, stock: Stock) -> Bool {
  every resource, amount in usage { amount <= stock.left(resource) }
}
