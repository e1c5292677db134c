// Runs generated steps on the package and on a plain model of the rules that README.md gives
// under "Placing a queue". The model keeps a list of what's held, and adds it up whenever it needs
// to know what's left.
import matchmaker { Finding, Match, Party, Placement }
import matchmaker { drop_demand, explain, partners, place, release, their }

type Name = a | b | c | d | e
type Resource = cores | disks
type Need = Int where 0 <= it <= 3
type Total = Int where 0 <= it <= 5
type Slot = Int where 0 <= it <= 2

type Job {
  name: Name,
  cores: Need,
  disks: Need,
  is_trusted: Bool,
  favorite: Slot?,
  states_zeros: Bool,
  states_disks_first: Bool,
}

type Machine { cores: Total, disks: Total, is_guarded: Bool, likes_trust: Bool }
type Step = run(List<Job>) | finish(Name) | restock(Slot, Resource, Total)
type Held { slot: Size, job: Job }
type Model { machines: List<Machine>, held: List<Held> = [] }

fn Job.used(self, resource: Resource) -> Int {
  if resource == :cores { @cores } else { @disks }
}

fn Machine.total(self, resource: Resource) -> Int {
  if resource == :cores { @cores } else { @disks }
}

fn Model.taken(self, slot: Size, resource: Resource) -> Int {
  @held.filter(held => held.slot == slot).sum(held => held.job.used(resource))
}

fn Model.left(self, slot: Size, resource: Resource) -> Int {
  @machines[slot].total(resource) - @taken(slot, resource)
}

fn Model.matches(self, job: Job) -> List<Match> {
  var found = List<Match>()
  for slot, machine in @machines {
    has_room = Resource.all.all(resource => job.used(resource) <= @left(slot, resource))
    if has_room and (job.is_trusted or not machine.is_guarded) {
      score = Int(job.favorite is some(favorite) and favorite == slot)
      their_score = Int(machine.likes_trust and job.is_trusted)
      found.push(Match { index: slot, score, their_score })
    }
  }

  found.sorted_by(candidate => (-candidate.score, -candidate.their_score))
}

fn Model.place(edit self, job: Job) -> Placement {
  if @held.first_where(held => held.job.name == job.name) is some(held) {
    is_same = Resource.all.all(resource => job.used(resource) == held.job.used(resource))
    return if is_same { :already_placed(held.slot) } else { :name_in_use(held.slot) }
  }

  matches = @matches(job)
  if matches.first() is some(best) {
    @held.push(Held { slot: best.index, job })
    return :placed(best)
  }

  if Model { machines: @machines }.matches(job).is_empty() { :unmatched } else { :waiting }
}

fn Job.party(self) -> Party {
  var party = Party(@name.name)
  party.set("is_trusted", @is_trusted)
  resources: List<Resource> = if @states_disks_first { [:disks, :cores] } else { [:cores, :disks] }
  for resource in resources {
    if @states_zeros or @used(resource) > 0 { party.use(resource.name, @used(resource)) }
  }

  if @favorite is some(slot) { party.prefer(their("slot").equals(Int(slot))) }
  party
}

fn Machine.party(self, slot: Int) -> Party {
  var party = Party("")
  party.set("slot", slot)
  for resource in Resource.all { party.set_stock(resource.name, @total(resource)) }
  if @is_guarded { party.need(their("is_trusted").equals(true)) }
  if @likes_trust { party.prefer(their("is_trusted").equals(true)) }
  party
}

fn confirm_holdings(model: Model, offers: [Party]) {
  for slot, offer in offers {
    jobs = model.held.filter(held => held.slot == slot).map(held => held.job)
    expect offer.stock.held_names().sorted() == jobs.map(job => Text(job.name.name)).sorted()
    for job in jobs {
      expect offer.stock.taken_by(job.name.name) == job.party().usage
    }

    for resource in Resource.all {
      expect offer.stock.held(resource.name) == model.taken(slot, resource)
      expect offer.stock.left(resource.name) == model.left(slot, resource)
    }
  }
}

fn confirm_gains(model: Model, job: Job, offers: [Party]) {
  expect partners(job.party(), offers) == model.matches(job)
  for Finding { demand, gain, .. } in explain(job.party(), offers).findings {
    var asker = job.party(), relaxed = copy offers
    drop_demand(demand, edit asker, edit relaxed)
    expect partners(asker, relaxed).size == model.matches(job).size + gain
  }
}

test "placing, releasing and restocking agree with the model" (
  machines: [Machine; 3],
  steps: List<Step>,
) {
  var model = Model { machines: copy machines[..] }
  var offers = List.filled_by(3, slot => machines[slot].party(slot))
  for step in steps {
    match step {
      :run(jobs) => {
        expect place(jobs.map(job => job.party()), edit offers) == jobs.map(job => model.place(job))
        for job in jobs { confirm_gains(model, job, offers) }
      }
      :finish(name) => {
        expect release(name.name, edit offers) == model.held.count(held => held.job.name == name)
        model.held.retain(held => held.job.name != name)
      }
      :restock(slot, resource, total) => if total < model.taken(slot, resource) {
        expect offers[slot].set_stock(resource.name, total) fails :below_held(_, _)
      } else {
        offers[slot].set_stock(resource.name, total)
        edit machine = model.machines[slot]
        if resource == :cores { machine.cores = total } else { machine.disks = total }
      }
    }

    confirm_holdings(model, offers)
  }
}
