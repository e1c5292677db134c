// Jobs and machines for the other tests.
import matchmaker { Party, my, their }

pub fn job(team: Str, memory_gb: Int) -> Party {
  var party = Party("job")
  party.set("team", team)
  party.set("memory_gb", memory_gb)
  party.need(their("memory_gb").at_least(my("memory_gb")))
  party
}

pub fn machine(memory_gb: Int) -> Party {
  var party = Party("machine")
  party.set("memory_gb", memory_gb)
  party
}

pub fn stocked(name: Str, memory_gb: Int) -> Party {
  var party = Party(name)
  party.set_stock("memory_gb", memory_gb)
  party
}

pub fn using(name: Str, memory_gb: Int) -> Party {
  var party = Party(name)
  party.use("memory_gb", memory_gb)
  party
}

pub fn machine_for(team: Str, memory_gb: Int) -> Party {
  var party = machine(memory_gb)
  party.need(their("team").equals(team))
  party
}
