// How conditions, explanations and stocks are worded and laid out. escaping.tests has what becomes
// of awkward names and text.
import matchmaker { Operator, Party, ToValue, all_of, any_of, explain, my, their }
import ./cluster { job, machine, machine_for }
import ./samples { written }

expect "{their("load").below(0.5)}" == "load < 0.5"
expect "{their("cores").equals("8")}" == `cores == "8"`
expect "{their("cores").at_least(my("threads"))}" == "cores >= its own threads"
expect "{their("team").is_none_of(["ads", "a\"b"])}" == `team is none of ["ads", "a\"b"]`

test "each operator reads as what it means" {
  expect Operator.all.map(operator => "{written("x", operator, :value(8.to_value()))}") == [
    "x == 8",
    "x != 8",
    "x < 8",
    "x <= 8",
    "x > 8",
    "x >= 8",
    "x is one of 8",
    "x is none of 8",
    "x includes 8",
    "x excludes 8",
  ]
}

// An F64 would round this id.
expect "{their("id").equals(9_007_199_254_740_993)}" == "id == 9007199254740993"

test "nested conditions show their grouping" {
  condition = any_of([
    their("gpu").is_absent(),
    all_of([their("gpu").is_present(), their("busy").equals(false)]),
  ])
  expect "{condition}" == "any of (gpu is absent, all of (gpu is present, busy == false))"
}

test "an explanation shows what each demand removed, and what to drop" {
  var machines = List.filled(10, machine(8)), marked = machine_for("speech", 8)
  marked.mark("preemptible")
  machines.append([marked, machine_for("speech", 64)])
  expect "{explain(job("vision", 64), machines)}" == """
    Candidates removed by each demand, out of 12:
      11  asker's condition: memory_gb >= its own memory_gb
       2  candidate's condition: team == "speech"
       1  candidate's mark, not tolerated: preemptible
    Partners gained by dropping one demand:
      10  asker's condition: memory_gb >= its own memory_gb
       1  candidate's condition: team == "speech"
    """
}

test "an explanation says when no single demand is to blame" {
  var request = job("vision", 64)
  request.mark("untrusted")
  expect "{explain(request, [machine(8)])}" == """
    Candidates removed by each demand, out of 1:
      1  asker's condition: memory_gb >= its own memory_gb
      1  asker's mark, not tolerated: untrusted
    Dropping any one demand would gain no partner.
    """
}

expect "{explain(job("vision", 64), [])}" == "There are no candidates."
expect "{explain(Party("job"), [machine(8)])}" == "No demand removed a candidate."

expect "{Party("oak").stock}" == `Stock { totals: Map {}, holdings: Map {} }`
