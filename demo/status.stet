// A job's status shows just the demand that did the most damage.
import matchmaker { Party, explain, their }

fn machine(name: Str, memory_gb: Int, team: Str) -> Party {
  var party = Party(name)
  party.set("memory_gb", memory_gb)
  party.need(their("team").equals(team))
  party
}

fn main() {
  var job = Party("training")
  job.set("team", "vision")
  job.need(their("memory_gb").at_least(64))

  machines = [
    machine("oak", 128, "speech"),
    machine("elm", 32, "search"),
    machine("fir", 32, "ads"),
  ]
  Console.print("{explain(job, machines).shortened(1)}")
}
