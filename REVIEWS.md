# Reviews

## 2027-01-07, at 807eb16
I found two small bugs, both in printing. I found no wrong match, count, placement or amount.

### What I tried
All of it was from a program that adds the package with `stet add`.
- 300 pools built from a known answer, full of ties, each shortened by every two limits from 0 to 10. I checked the counts and the printed suggestions, followed each suggestion, and shortened again with the findings shuffled.
- NaN, infinity, floats around 2^63, weights at both ends of Int, lists of each kind, and names that are hard to see.
- Pools of 200,000 whose conditions differ only in high bits, in the middle of a long text or list, or deep in a group. Also one very wide finding among them, and a job with 200,000 each of conditions, marks and preferences. The slowest took 5 s.
- Queues of up to 100,000 on up to 10,000 offers, placed, placed again and released.

### Bugs
1. **A printed stock hides characters in names, and passes on control characters.**
   - Input:
     ```stet
     var offers = [Party("oak")]
     offers[0].set_stock("gpus", 3)
     offers[0].set_stock("gpus\u{200b}", 4)
     _ = place([Party("job"), Party("job\u{200b}"), Party("job\u{202e}")], edit offers)
     Console.print("{offers[0].stock}")
     ```
   - Right answer: `"gpus\u200b"`, `"job\u200b"` and `"job\u202e"`. NOTES.md says that a name is printed with every character that can't be seen escaped, and an explanation does print that resource as `"gpus\u200b"`.
   - What it did: it printed all three characters raw. So the totals read as `"gpus": 3, "gpus": 4`, different holders all read as `"job"`, and a job's name can reverse the rest of the line. U+00A0, U+200E, U+FEFF, U+E0001, the line separator U+2028 and the terminal control U+009B come out raw too.
2. **A printed demand doesn't escape blank symbols.**
   - Input: a job tolerates `"spot"`, and a machine is marked `"spot\u{2800}"`, which ends with the blank Braille pattern. Print `explain(job, [machine])`.
   - Right answer: `candidate's mark, not tolerated: "spot\u2800"`, by the same rule in NOTES.md. That's how it prints the blank U+3164.
   - What it did: it printed the mark raw and unquoted, so the job seems to be told that it doesn't tolerate `spot`. A mark that's only U+2800 prints as a blank. U+2800 is raw in a text value too, and so are the blanks U+1D159, U+16FE4 and U+13441 in a mark.

### Named gaps, for the owner to decide
- **A shortened explanation can still be too long for a job's status.** This is the open question in NOTES.md. I gave each of 2,000 machines one of 91 team conditions, and about a quarter of them enough memory. The full explanation printed 185 lines, `shortened(3)` printed 97, and `shortened(0)` printed 94. No call prints an explanation with fewer suggestions, so the caller has to word those lines itself.
- **A long list in a condition is slow on a large pool.** A job that needs `host` to be none of 100,000 names took 17 s to match against 100,000 machines. With 10,000 of each it took 0.2 s.
- **Preferences make placing about four times slower.** README.md gives 16 s for 30,000 requests on 10,000 offers. With two preferences on each request, it took 63 s. Placing 20,000 on 2,000 took 1.4 s without them and 5.5 s with them.
- **Text that only looks alike gives a baffling explanation.** A job of team `"caf\u{e9}"` is told that it fails `team == "café"`, if the machine wrote `"cafe\u{301}"`.
- **Nesting has no limit, but the stack has.** As README.md says, a condition 300,000 deep worked, and printing one 500,000 deep panicked. So did explaining one 2,000,000 deep. No real user is likely to get there.

### Also noticed
- tests/resources.tests says that a caller can print a `Party`. In a program that has added the package, that doesn't compile, and nor does printing a list of findings or the result of `find`. README.md promises none of these.

## 2027-01-07, second review, at d1a30e7
I looked where the review above didn't, and found no new bug. The code hasn't changed since, so its two bugs are still open.

### What I tried
All of it was from programs that add the package with `stet add`.
- 1,000 random runs of placing, explaining, shortening, dropping a suggestion twice, shuffling the offers, releasing and restating a stock, with numbers around 2^53 and 2^63. Every gain and every stock added up, and a native and a JavaScript build printed the same 52,938 lines.
- One party passed on both sides of a call, as in `place(offers, edit offers)`, and a party's own names and values passed back to it.
- A party with 100,000 tolerations, attributes, resources or holdings, or a very long value or name, against 100,000 others, as the asker, the candidate and the offer. The slowest took 0.5 s.
- Five million requests placed on one offer, with the oldest released as new ones came. It didn't slow down, and peaked at 14 MB.
- Which types a comparison takes, how very large and very small floats print, NaNs made in different ways, and deep conditions in a task and in JavaScript.
- README.md's three programs, which print what it shows, and a release of a caller. The tests in tests/ pass from a caller too, apart from the line that prints a `Party`, as noted above.

### Named gaps, for the owner to decide
README.md or NOTES.md gives each of these rules. The ones that could hurt most are first.
- **A different job with the same name is told that it's placed.** Oak has 64 `gb`, and needs `team` to equal "speech". A job named "train" is placed there, and uses 8. A second "train" is of team "ads", is marked "untrusted" and uses 512. It gets `:already_placed(0)`, though oak isn't its partner and holds only 8. A job that's passed again after its use has grown from 8 to 500 gets the same answer. A caller that starts whatever is placed would overfill oak. README.md doesn't warn that names in a queue have to be unique.
- **Following a suggestion opens a machine to everyone.** Payroll needs `team` to equal "finance". After a "vision" job drops that suggested condition, payroll also matches a party that has no team at all.
- **A large job can wait forever, even at the front of the queue.** Oak has 64 `gb`, and holds two jobs of 8. I released one, and placed a queue of a job of 64 and then a new job of 8. After 1,000 such rounds, the large job was still waiting.
- **In JavaScript, the stack runs out on a condition that a real user could build.** I added allowed hosts one at a time, by `whole = any_of([whole, their("host").equals(name)])`, and built with `stet build --js`. With 3,000 hosts it worked on node, and with 5,000 `partners` panicked. The same 5,000 in one `any_of` worked. README.md only gives the native depth, of 300,000.
- **An unmatched job isn't told what would let it wait.** Oak is marked "spot", and has 64 `gb` with 8 held. A job that uses 64 is `:unmatched`, and its explanation ends with `Dropping any one demand would gain no partner.` If it tolerates "spot", it's `:waiting`. So whether the job gets that suggestion depends on how busy oak is.
- **A misspelled `my` gets the advice to drop the condition.** A job has `memory_gb`, but needs `their("gb").at_least(my("memory_bg"))`. That removes a machine with plenty, and nothing says that the job lacks the attribute. A machine whose `gb` is the text "128" is likewise just counted under `gb >= 64`.
- **One rule written in two orders is two demands.** Machines that need `team` to be one of `["speech", "ads"]` and of `["ads", "speech"]` give two findings and two suggestions, each with a count of 1. So a rule that removed many can look minor, and be left out by shortening.
