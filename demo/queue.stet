// Three jobs queue for one machine. One has to wait, and gets in when another is released.
import matchmaker { Party, explain, place, release }

fn job(name: Str, memory_gb: Int) -> Party {
  var party = Party(name)
  party.use("memory_gb", memory_gb)
  party
}

fn run_queue(queue: [Party], edit machines: [Party]) {
  for turn, placement in place(queue, edit machines) {
    outcome = match placement {
      :placed(found) => "placed on {machines[found.index].name}"
      :already_placed(index) => "already on {machines[index].name}"
      :name_in_use(index) => "refused, since its name is in use on {machines[index].name}"
      :waiting => "waiting"
      :unmatched => "unmatched"
    }

    Console.print("{queue[turn].name} is {outcome}")
  }
}

fn main() {
  var machines = [Party("oak")]
  machines[0].set_stock("memory_gb", 128)
  queue = [job("training", 96), job("indexing", 64), job("backup", 32)]
  run_queue(queue, edit machines)
  Console.print("{explain(queue[1], machines)}")

  _ = release("training", edit machines)
  run_queue(queue[1..], edit machines)
  Console.print("oak has {machines[0].stock.left("memory_gb")} GB left")
}
