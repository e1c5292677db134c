// A job looks for a machine and finds none, so it follows the first suggestion and asks again.
import matchmaker { Party, drop_demand, find, my, their }

fn machine(name: Str, memory_gb: Int, hourly_price: F64) -> Party {
  var party = Party(name)
  party.set("memory_gb", memory_gb)
  party.set("hourly_price", hourly_price)
  party
}

fn spot_machine(name: Str, memory_gb: Int, hourly_price: F64) -> Party {
  var party = machine(name, memory_gb, hourly_price)
  party.mark("preemptible")
  party
}

fn cluster() -> List<Party> {
  var reserved = machine("oak", 256, 2.4)
  reserved.need(their("team").is_one_of(["speech", "search"]))
  [
    machine("elm", 32, 0.3),
    reserved,
    spot_machine("ash", 128, 1.1),
    spot_machine("fir", 64, 0.45),
    spot_machine("yew", 16, 0.1),
  ]
}

fn training_job() -> Party {
  var job = Party("training")
  job.set("team", "vision")
  job.set("memory_gb", 64)
  job.need(their("memory_gb").at_least(my("memory_gb")))
  job.prefer(their("hourly_price").below(0.5), weight: 5)
  job.prefer(their("memory_gb").at_least(128), weight: 2)
  job
}

fn main() {
  var job = training_job(), machines = cluster()
  loop {
    match find(job, machines) {
      :matched(matches) => {
        for found in matches {
          Console.print("{machines[found.index].name} scores {found.score}")
        }

        return
      }
      :unmatched(explanation) => {
        Console.print("{explanation}")
        suggestions = explanation.suggestions()
        best = suggestions.first() else return
        Console.print("\nAfter dropping {best.demand}")
        drop_demand(best.demand, edit job, edit machines)
      }
    }
  }
}
