// Jobs, machines and other helpers that several test files share.
import matchmaker { Attributes, Condition, Match, Party, Placement, ToValue }
import matchmaker { my, partners, their }

pub fn enough_memory() -> Condition { their("memory_gb").at_least(my("memory_gb")) }

pub fn job(team: Str, memory_gb: Int) -> Party {
  var party = Party("job")
  party.set("team", team)
  party.set("memory_gb", memory_gb)
  party.need(enough_memory())
  party
}

// A party that has just this one attribute.
pub fn having(name: Str, value: any ToValue) -> Party {
  var party = Party("machine")
  party.set(name, value)
  party
}

pub fn only(name: Str, value: any ToValue) -> Attributes { having(name, value).attributes }

pub fn machine(memory_gb: Int) -> Party { having("memory_gb", memory_gb) }

pub fn machine_for(team: Str, memory_gb: Int) -> Party {
  var party = machine(memory_gb)
  party.need(their("team").equals(team))
  party
}

pub fn stocked(name: Str, memory_gb: Int) -> Party {
  var party = Party(name)
  party.set_stock("memory_gb", memory_gb)
  party
}

pub fn using(name: Str, memory_gb: Int) -> Party {
  var party = Party(name)
  party.use("memory_gb", memory_gb)
  party
}

pub fn partner_indexes(asker: Party, candidates: [Party]) -> List<Int> {
  partners(asker, candidates).map(found => Int(found.index))
}

pub fn oak_and_elm(oak_gb: Int = 128, elm_gb: Int = 64) -> List<Party> {
  var oak = stocked("oak", oak_gb), elm = stocked("elm", elm_gb)
  oak.set_stock("gpus", 2)
  oak.set("zone", "east")
  elm.set("zone", "west")
  [oak, elm]
}

pub fn five_jobs() -> List<Party> {
  var a = using("a", 64)
  a.use("gpus", 1)
  [a, using("b", 96), using("c", 64), using("d", 64), using("e", 256)]
}

pub fn placed_on(index: Size, score: Int = 0, their_score: Int = 0) -> Placement {
  :placed(Match { index, score, their_score })
}

pub fn memory_left(offers: [Party]) -> List<Int> {
  offers.map(offer => Int(offer.stock.left("memory_gb")))
}
