fn relation(a: any ToValue, b: any ToValue) -> Relation { a.to_value().relation_to(b.to_value()) }

test "only numbers have an order" {
  expect relation(2, 2.5) == :less and relation(3, 2.5) == :greater and relation(2, 2.0) == :equal
  expect relation("a", "a") == :same and relation("a", "b") == :different
  expect relation(true, true) == :same and relation(true, false) == :different
}

test "values of different kinds are incomparable, and so are lists" {
  expect relation(1, "1") == :incomparable and relation(1, true) == :incomparable
  expect relation(["a"], "a") == :incomparable and relation(["a"], ["a"]) == :incomparable
}

// This only compiles inside the package. A program that adds it can't print a Party.
expect "{Party { name: "oak" }}".starts_with(`Party { name: "oak", `)
