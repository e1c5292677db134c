# matchmaker
This is a Stet package for programs that pair requests with offers when both sides have demands, such as a scheduler. A job needs a machine with enough memory, while the machine accepts only jobs from certain teams.

The package lists the mutually acceptable partners in order of preference. When there are none, it shows how many candidates each demand removed, and which single demand could be dropped to gain some. It can also place a queue of requests on offers that fill up.

This page has [a first program](#a-first-program), [a guide](#guide), [the limits](#limits), [what's proved](#whats-proved) and [what's only tested](#whats-only-tested).

## A first program
Make a project, and add the package to it. The package does no input or output, so it needs no grants.

```sh
stet new scheduler tool empty
cd scheduler
stet add PATH/TO/THIS/FOLDER local/matchmaker
```

Put this program in src/main.stet, and run it with `stet run src/main.stet`. It looks for a machine for a job, and prints why there is none.

```stet
import local/matchmaker { Party, find, my, their }

fn main() {
  var job = Party("training")
  job.set("team", "vision")
  job.set("memory_gb", 64)
  job.need(their("memory_gb").at_least(my("memory_gb")))
  job.prefer(their("hourly_price").below(0.5), weight: 5)

  var oak = Party("oak")
  oak.set("memory_gb", 256)
  oak.need(their("team").is_one_of(["speech", "search"]))

  var elm = Party("elm")
  elm.set("memory_gb", 32)
  elm.mark("preemptible")

  machines = [oak, elm]
  match find(job, machines) {
    :matched(matches) => for found in matches { Console.print(machines[found.index].name) }
    :unmatched(explanation) => Console.print("{explanation}")
  }
}
```
```text
Candidates removed by each demand, out of 2:
  1  asker's condition: memory_gb >= its own memory_gb
  1  candidate's condition: team is one of ["speech", "search"]
  1  candidate's mark, not tolerated: preemptible
Partners gained by dropping one demand:
  1  candidate's condition: team is one of ["speech", "search"]
```
Elm is both too small and marked, so no single change would gain it. To see a job follow a suggestion and ask again, run `stet run demo/main.stet` in this package's folder.

## Guide
### Describing a party
Requests and offers are both a `Party`, so either can ask.

| Call | What it does |
|-|-|
| `set(name, value)` | Sets an attribute to an Int, an F64, text, a Bool or a list of one of those. |
| `need(condition)` | Adds a condition that every partner has to meet. |
| `prefer(condition, weight)` | Adds the weight to the score of each partner that meets the condition. It can be negative, and is 1 if it's left out. |
| `mark(name)` | Adds a warning mark, which every partner has to tolerate. |
| `tolerate(name)` | Accepts partners that have this mark. |
| `set_stock(resource, amount)` | States how much of a resource it has in all, including what it holds. |
| `use(resource, amount)` | States how much of a partner's resource it uses. Every partner has to have that much left. |

An amount is 0 until it's stated, and stating it again replaces it. Both calls fail with the `AmountError` `:negative(resource)` for a negative amount, and `set_stock` fails with `:below_held(resource, held)` for less than is held. A call that fails changes nothing. Resources aren't attributes, so conditions and preferences don't see them.

A condition starts with `their("name")`, and compares that attribute with a value, or with one of your own as `my("name")`.

| Method | Takes | Holds if their attribute |
|-|-|-|
| `equals(x)`, `differs_from(x)` | a number, text or a Bool | is a number, text or a Bool, of the same kind as x, that equals it or differs from it |
| `below(x)`, `at_most(x)`, `above(x)`, `at_least(x)` | a number | is such a number. Text has no order. |
| `is_one_of(list)`, `is_none_of(list)` | a list, an array or a slice | equals some item, or differs from every item |
| `includes(x)`, `excludes(x)` | a number, text or a Bool | is a list in which some item equals x, or every item differs from it |
| `is_present()`, `is_absent()` | nothing | is set, or isn't |

A value of another kind doesn't compile, as in `at_least("2.1")` or `includes(["cuda", "rdma"])`. Each comparison also takes `my(…)`, a `Value` or an `Operand`. Those three aren't checked, since their kind is only known at run time, and if it's wrong the condition isn't met. Nor are a list's items checked, or a type of your own that's `ToOperand`. A generic function of yours can pass on an `any ToOperand of NumberKind`, `SingleKind` or `ListKind`.

`any_of([…])` and `all_of([…])` combine conditions into one. Give separate needs to separate calls of `need`, so that they're explained separately.

A group takes in the parts of a group of its own kind, in their order. So you can grow one at either end, as in `allowed = any_of([allowed, next])`, and it prints like the single group and is the same demand, up to the size given under [Limits](#size-and-speed).

A missing attribute satisfies no comparison, not even `differs_from`, and nor does a value of the wrong kind, such as `"64"` for `64`. A list isn't an item, so to need several items, write an `includes` for each. To let one be missing, write `any_of([their("zone").is_absent(), their("zone").differs_from("east")])`.

### Asking
| Call | What it gives |
|-|-|
| `find(asker, candidates)` | The partners, or an explanation if there are none. |
| `partners(asker, candidates)` | A `Match` for each partner, with its `index` among the candidates, its `score` and `their_score` for the asker. The highest score is first. Ties go to the higher `their_score`, and then to the earlier candidate. |
| `explain(asker, candidates)` | An `Explanation`, even if there are partners. Each of its `findings` has a `demand`, how many candidates it `removed`, and the `gain` from dropping it. Those that removed the most are first. |
| `explanation.suggestions()` | The findings that have a gain, largest first, including any that shortening left out. Ties keep the order of the findings. |
| `explanation.shortened(limit)` | An `Explanation` with at most that many findings. See below. |
| `drop_demand(demand, edit asker, edit candidates)` | Drops a condition from the side that makes it, or has the other side tolerate a mark. A candidate only changes if that makes it a new partner. |
| `is_match(a, b)`, `unmet_demands(asker, candidate)` | Whether one pair matches, and what keeps it apart. |

A *demand* is a condition, a mark or a use that finds no room, on either side. Any condition or mark can be suggested. A candidate counts as removed by every demand that it fails, so the counts can add up to more than the number of candidates. A demand that several candidates make is a single one, and so are their uses of one resource, whatever the amounts.

A job can't just need less, so a use always has a gain of 0, and dropping it changes nothing. A candidate that it removes counts toward no other demand's gain.

Dropping the asker's condition or a candidate's mark changes the asker, whatever the gain. Dropping a candidate's condition or the asker's mark changes just the candidates that this demand alone keeps from the asker, so as many change as the finding's `gain`. The others stay exactly as they were, and the demand may show again in a later explanation.

An asker that's among its own candidates is treated like any other, so it can be its own partner, and then `find` gives no explanation.

### Shortening an explanation
`shortened(limit)` keeps that many findings, or all of them if there are fewer. It keeps those that removed the most, and a tie at the cut goes to the earlier one. This is demo/status.stet:

```stet
import local/matchmaker { Party, explain, their }

fn machine(name: Str, memory_gb: Int, team: Str) -> Party {
  var party = Party(name)
  party.set("memory_gb", memory_gb)
  party.need(their("team").equals(team))
  party
}

fn main() {
  var job = Party("training")
  job.set("team", "vision")
  job.need(their("memory_gb").at_least(64))

  machines = [
    machine("oak", 128, "speech"),
    machine("elm", 32, "search"),
    machine("fir", 32, "ads"),
  ]
  Console.print("{explain(job, machines).shortened(1)}")
}
```
```text
Candidates removed by each demand, out of 3:
  2  asker's condition: memory_gb >= 64
  and 3 more
Partners gained by dropping one demand:
  1  candidate's condition: team == "speech"
```

The result is an `Explanation` like any other, so it can be shortened again, and the one that you started from doesn't change. Its `left_out` says how many findings have been left out in all, and is 0 if it was never shortened. A negative limit fails with `NegativeLimit`.

The limit doesn't cut the suggestions. A demand that would gain a partner is still suggested and printed when its finding is left out, as oak's is above, and `left_out_with_gain` holds those findings.

### Placing a queue
Matching reserves nothing, so one offer can be a partner of many requests. `place` does reserve, and every later call sees what's left. This is demo/queue.stet:

```stet
import local/matchmaker { Party, explain, place, release }

fn job(name: Str, memory_gb: Int) -> Party {
  var party = Party(name)
  party.use("memory_gb", memory_gb)
  party
}

fn run_queue(queue: [Party], edit machines: [Party]) {
  for turn, placement in place(queue, edit machines) {
    outcome = match placement {
      :placed(found) => "placed on {machines[found.index].name}"
      :already_placed(index) => "already on {machines[index].name}"
      :name_in_use(index) => "refused, since its name is in use on {machines[index].name}"
      :waiting => "waiting"
      :unmatched => "unmatched"
    }

    Console.print("{queue[turn].name} is {outcome}")
  }
}

fn main() {
  var machines = [Party("oak")]
  machines[0].set_stock("memory_gb", 128)
  queue = [job("training", 96), job("indexing", 64), job("backup", 32)]
  run_queue(queue, edit machines)
  Console.print("{explain(queue[1], machines)}")

  _ = release("training", edit machines)
  run_queue(queue[1..], edit machines)
  Console.print("oak has {machines[0].stock.left("memory_gb")} GB left")
}
```
```text
training is placed on oak
indexing is waiting
backup is placed on oak
Candidates removed by each demand, out of 1:
  1  asker's use, no room: memory_gb
Dropping any one demand would gain no partner.
indexing is placed on oak
backup is already on oak
oak has 32 GB left
```

`place(queue, edit offers)` gives each request a `Placement`, in turn. The first row that fits applies.

| Placement | When |
|-|-|
| `:already_placed(index)` | An offer holds the request's name, `index` is the first that does, and the name took exactly what the request uses there, of every resource. An amount that's never stated counts as 0, and the order of stating doesn't matter. Nothing more is taken, so the same queue can be passed again. |
| `:name_in_use(index)` | An offer holds the request's name, and `index` is the first that does, but the name took other amounts there. The request isn't placed, even if another offer has room. |
| `:placed(found)` | It has a partner, given what's left at that moment, and `found` is the first `Match`. That offer now holds the request's name and all that it uses, even if that's nothing. |
| `:waiting` | It would have a partner if the offers held nothing. |
| `:unmatched` | It would have none even then. |

A request that isn't placed takes nothing, and doesn't hold up those behind it. Nothing is ever moved or evicted. Only the offers come to hold anything: a request needs room for what an offer uses, but its own stock isn't drawn on. Matching ignores names, so a placed request's own holding counts against it like any other.

**Give different requests different names, and release a job before you place it with other uses.** Conditions and marks play no part in whether a request is already placed, since a running job stays put when its machine's rules change.

| Call | What it gives |
|-|-|
| `release(name, edit offers)` | Frees the name from each offer that holds it, and returns how many did. Each gets back exactly what was taken. |
| `offer.stock.held_names()`, `offer.stock.holds(name)` | The names that it holds, in no promised order, or whether it holds one. |
| `offer.stock.taken_by(name)` | What that name took, as a Map from each resource to its amount, or none if it isn't held. |
| `offer.stock.left(resource)`, `held(resource)`, `total(resource)` | How much is left, how much is held, and the whole stock. |

### Printing
You can print an explanation, a demand, a condition, a value, a stock or a failure. Wherever the package prints a name or text, it escapes each character that can't be seen, as in `"gpus\u200b"`. That includes the blank symbols U+2800, U+16FE4, U+1D159, U+13441 and U+13442.

## Limits
### Dropping and explaining
- **A candidate that drops a condition for one asker is open to everyone.** If payroll needs `team` to equal "finance", and drops that for a vision job, it then accepts a party with no team at all. A mark that a candidate comes to tolerate stays tolerated too. Give `drop_demand` a copy of the candidates if you only want to see what would happen.
- **Dropping never gains a candidate that would have to give way on two demands.** A candidate only changes if that one change makes it a partner.
- **An explanation doesn't tell a missing or misspelled attribute from one that fails.** If you write `my("memory_bg")` by mistake, every candidate is counted under that condition, and you may be advised to drop it. A value of the wrong kind, such as the text "128", is counted in the same way.
- **Lists in two orders are two demands.** `is_one_of(["speech", "ads"])` and `is_one_of(["ads", "speech"])` get a finding each. So a rule that removed many can look minor, and be left out by shortening.
- **Text that only looks alike is different.** A "café" that ends with U+00E9 doesn't equal one that ends with "e" and U+0301. Neither is escaped, so they look the same in an explanation.
- **A shortened explanation can still be long,** if many demands would each gain a partner. To show only the best few, use `suggestions().first_items(n)`.

### Placing
- **A large request can wait forever while small ones keep arriving,** even at the front of the queue. Nothing is set aside for a request that's waiting.
- **An unmatched request isn't told which drop would let it wait for a busy offer.** A drop is only suggested if it gains a partner that has room now.
- **Two requests with the same name and the same uses can't be told apart.** The second is told that it's already placed.

### Printing
- A font may draw a character blank that the package doesn't escape.
- A name, List or Map that you print yourself isn't escaped, such as `party.name` or what `held_names` or `taken_by` returns. To have a name escaped, print `Value.text(name)`.
- A `Party`, a list of findings and the result of `find` can't be printed whole, so print their parts.

### Size and speed
- **An amount is from 0 to 2^63 − 1.** The counters in an explanation are checked for overflow at run time, and so is the arithmetic on a stock.
- **Each call looks at every candidate,** and `place` matches each request against every offer. Shortening goes through all the findings.
- **A long list is slow on a large pool,** since a list in a condition is searched afresh for each candidate.
- **Preferences slow placing.** Two on each request made it about four times slower.
- **A condition that's grown in front stays one group up to 20,000 parts.** Past that, the new parts go into further groups around it. It matches just the same, but it prints with those groups and is another demand. Growing at the end has no such limit, and is quicker.
- **A condition or a list that's nested deeply enough runs out of stack, which panics.** In a native program, a condition 300,000 deep worked, and one 400,000 deep didn't. On Node, one 2,000 deep worked, and one 3,000 deep didn't. Growing a group by its own kind is safe, but alternating `any_of` with `all_of` nests it a level each time, and so does writing the cases `:any_of` and `:all_of` yourself.

These times were measured in a native program, and yours will differ.

| Job | About |
|-|-|
| Matching a million candidates that each have a condition of their own | 0.3 s |
| Explaining that million | 1.4 s |
| Shortening a million findings | 0.15 s |
| Matching 10,000 candidates against a list of 10,000 names | 0.2 s |
| Matching 100,000 candidates against a list of 100,000 names | 17 s |
| Placing 100,000 requests on one offer | 20 ms |
| Placing 30,000 requests on 10,000 offers | 16 s |
| Placing those with two preferences on each request | 63 s |
| Adding 20,000 parts at the end of a group | 3 ms |
| Adding 20,000 parts in front | 0.3 s |
| Adding 300,000 parts in front | 0.5 s |

## What's proved
Stet's prover has shown that these hold for every input. The proofs are about calls that return, and say nothing about how long one takes.

### Parties and conditions
- `set`, `need`, `prefer`, `mark` and `tolerate` record what they're given, and change nothing else. A weight that's left out is 1. `their` and `my` make the conditions that they're named for.
- `set_stock` and `use` fail exactly when the amount is negative or the stock would be below what's held, and then change nothing. Otherwise they record that amount, and change nothing else.
- A number, text or Bool is compared just as it was given, as an attribute or in any comparison that takes it. So is a `List` of text or of `Value`s.
- Each comparison means what its row under "Describing a party" says, for values of every kind. Apart from `is_absent`, none holds if an attribute that it names is missing, on either side. Opposites, such as `below` and `at_least`, never both hold.
- Two Ints compare as Ints do, and two floats as floats do. An Int between -2^53 and 2^53 compares with a float by its exact value, and makes the same demand as that float, as in `at_least(64)` and `at_least(64.0)`.
- `any_of` holds exactly when one of the conditions that it's given does, and `all_of` when all of them do. So a condition that's grown part by part matches the same partners as the single group. If none of them is a group of the same kind, they're kept just as they're given.

### Matching
- Two parties match exactly when each meets all of the other's conditions, tolerates all of its marks and has room for all that it uses, whichever asks.
- No change to either side's preferences makes or breaks a match.
- `partners` lists every partner once and nobody else, with the right scores and in the order given under "Asking". `find` gives that list unless it's empty, and then gives the explanation.

### Explaining and shortening
- An explanation from `explain` lists each of the asker's conditions and every other demand that removed anyone, once each, and nothing else. Its counts are exact. Those that removed the most are first, and ties are in the order that NOTES.md gives. Its `left_out` is 0.
- `shortened` fails exactly when the limit is negative. Otherwise it keeps as many findings as the limit allows, each with the counts that it had. They're the ones that removed the most. The findings that are kept and the number left out add up to what they did before, and the number of candidates is the same.
- Unless you've rearranged the findings, shortening keeps the first ones in their order, and the suggestions stay exactly the same, however often you shorten.

### Dropping a demand
- Dropping a suggested demand and matching again gains exactly the number of partners reported, however full the offers are. Every demand that would gain some is suggested once, largest gain first, and ties keep the order of the findings.
- `drop_demand` only removes the dropped condition, keeping the order of the rest, or adds a toleration of the dropped mark. So the asker loses no partner, and no score moves. A use has a gain of 0, and dropping it changes nothing.
- Dropping a candidate's condition or the asker's mark changes each candidate that it alone kept from the asker, and doesn't change the asker. Whatever is dropped, a candidate that isn't gained is left exactly as it was.

### Placing and releasing
- No party ever holds more than its stock. What its names took and what's left always add up to the stock.
- `place` gives each request the placement in the table under "Placing a queue", given the offers as the requests before it left them. A placed request's offer takes its name and its uses, and nothing else changes.
- Once a whole queue is placed, nothing that was held has moved. Each request that was placed is on a partner, and no other of the offers holds its name. None that's waiting or unmatched has a partner among them.
- If a request is told that it's placed or already placed, that offer holds exactly its uses under its name, and still does at the end of the queue.
- `release` counts the offers that held the name, gives each back exactly what that name took, and changes nothing else.

## What's only tested
These are tried on examples or on generated inputs, and aren't proved.

- **Lists.** Tests check that the lists that aren't named above keep their items. That includes a list of numbers, and one that's written out in the call, as in `is_one_of(["speech", "search"])`, which is an array.
- **Very large numbers.** An Int beyond 2^53 is compared with a float around each power of two, and at drawn points between them. The answers are checked against exact arithmetic.
- **Wrong kinds.** Each comparison is tried with each type, to confirm that a value of the wrong kind doesn't compile.
- **Grown conditions.** One that's grown to at most 20,000 parts keeps them in order, and is the same demand as the single group. Tests also show where further groups begin. One of 20,000 or 50,000 parts can be needed, preferred, placed, explained, printed and dropped on Node.
- **Failures.** Tests check which `AmountError` a refused amount gives, and which limit a `NegativeLimit` names.
- **Rearranged findings.** A test checks how shortening breaks a tie among findings that you've rearranged.
- **Printing.** None of it is proved, including the counts and suggestions in a printed explanation. Tests check that no name or text in a printed demand can hide a character, forge a line or make two demands print the same, and that none can hide a character in a printed stock or failure.
- **Speed.** A pool of 200,000 is matched and explained, and its explanation is shortened. A queue of 100,000 is placed on one offer, placed again and released within 5 s. A long condition isn't copied for each candidate, and one that's grown to 20,000 parts, or nested 20,000 deep, is about as quick to use as a flat one.

Every operator is also compared with a plain model on every two of 131 small values, and so are matching, explaining and shortening, on generated parties. Placing, releasing and restating a stock are compared with another, on generated steps.

## Working on the package
Read NOTES.md first, for the rules that must always hold. matchmaker.stet lists the package's parts, and each begins by saying what it's for. A claim about one call stands at the top of its function, and proved.stet has those about several calls. The tests are in tests/, and test/ has the scripts that try large inputs.

A change has to pass `stet prove --thorough` and `stet test --thorough --scripts`.
