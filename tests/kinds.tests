// What each comparison takes. test/wrong_kinds.sh has the calls that mustn't compile.
import matchmaker { Comparison, Condition, Operand, Operator, Party, ToOperand, ToValue, Value }
import matchmaker { is_match, my, their }

fn is_met_by(offer: Party, condition: Condition) -> Bool {
  var request = Party("job")
  request.set("driver", "2.1")
  request.need(condition)
  is_match(request, offer)
}

test "a value of the right kind is taken" {
  var offer = Party("machine")
  offer.set("memory_gb", 64)
  offer.set("team", "vision")
  offer.set("spot", false)
  offer.set("features", ["cuda", "rdma"])
  condition = each(
    their("memory_gb").at_least(64),
    their("memory_gb").below(64.5),
    their("memory_gb").is_one_of([32, 64]),
    their("team").differs_from("speech"),
    their("team").is_none_of(["speech"]),
    their("spot").equals(false),
    their("features").includes("cuda"),
    their("features").excludes("ssd"),
  )
  expect is_met_by(offer, condition)
}

test "a wrong kind that's only known at run time is taken, and isn't met" {
  var offer = Party("machine")
  offer.set("driver", "2.1")
  expect not is_met_by(offer, their("driver").at_least(my("driver")))
  expect not is_met_by(offer, their("driver").at_least(Value.text("2.1")))
  expect not is_met_by(offer, their("driver").at_least(Operand.value(:text("2.1"))))
  expect is_met_by(offer, their("driver").equals(my("driver")))
}

fn compared(operator: Operator, value: any ToValue) -> Condition {
  :compare(Comparison { attribute: "x", operator, operand: :value(value.to_value()) })
}

type Percent = Int where 0 <= it <= 100

test "a refined type is of its parent's kind" (load: Percent) {
  expect their("x").below(load) == compared(:below, Int(load))
}

test "a list, a slice and an array can each hold any kind" (numbers: List<Int>, flag: Bool) {
  expect their("x").is_one_of(numbers) == compared(:is_one_of, numbers)
  expect their("x").is_none_of(numbers[..]) == compared(:is_none_of, numbers)
  expect their("x").is_one_of([flag]) == compared(:is_one_of, [flag])
  expect their("x").is_none_of([numbers]) == compared(:is_none_of, [numbers])
}

type Gigabytes { count: Int }

Gigabytes is ToOperand {
  fn to_operand(self) -> Operand { :value(@count.to_value()) }
}

test "a caller's own type is taken as an Operand is, if it doesn't say its kind" {
  size = Gigabytes { count: 64 }
  expect their("x").at_least(size) == compared(:at_least, 64)
  expect their("x").equals(size) == compared(:equals, 64)
  expect their("x").is_one_of(size) == compared(:is_one_of, 64)
}
