// Grows a condition one host at a time. test/on_node.sh runs this on Node, whose stack is small.
import matchmaker { Party, any_of, partners, their }

fn main() {
  var allowed = their("host").equals("h0")
  for number in 1..5_000 {
    allowed = any_of([allowed, their("host").equals("h{number}")])
  }

  var job = Party("job"), machine = Party("machine")
  job.need(allowed)
  machine.set("host", "h0")
  if partners(job, [machine]).size != 1 { panic("the machine should be a partner") }
}
