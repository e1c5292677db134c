# Notes

## Open questions about the spec
There are none.

## Rules that must always hold
1. I'm matched with a partner exactly when each of us meets all of the other's conditions, tolerates all of the other's marks and has room for all that the other uses, whichever of us asks.
2. A missing attribute never satisfies a comparison, not even "differs from" or "is none of".
3. No preference, however heavy, gains me a partner or loses me one.
4. Every partner is listed once, and none comes after one that I prefer less.
5. I'm told exactly how many candidates each demand removed, unless I have its finding left out by shortening, and no demand is listed twice.
6. If I drop a suggested demand, I gain exactly as many partners as I was told, however full the offers are, and every demand that would gain me some is suggested, even by a shortened explanation.
7. Dropping a demand changes nothing else about me or the candidates, so I lose no partner and no score moves.
8. A candidate that I don't gain by dropping a demand is left exactly as it was.
9. A call that compiles makes the condition that it's named for, with the value that I gave it.
10. No offer ever holds more than its stock. What it holds and what's left always add up to the stock.
11. A request is placed only with a partner, and none is left waiting or unmatched while an offer would be its partner.
12. Placing changes only what the offers hold, and never moves or evicts anything. A name that one of them holds takes nothing more.
13. When I release a name, each offer that held it gets back exactly what was taken, and nothing else changes.
14. When I shorten an explanation, a finding that's kept has exactly the counts that it had.
15. However often I shorten an explanation, the findings that are kept and the number left out add up to those of the full one.
16. If I'm told that a request is placed or already placed, that offer holds exactly its uses under its name.
17. A condition that I grow part by part matches the same partners as the single group.
18. Whatever the package prints, each character that can't be seen is escaped.

## Other rules
- A candidate counts under every demand that it fails, so the counts can add up to more than the number of candidates.
- The other side's conditions can be suggested, and so can either side's marks. One that several candidates share is one demand.
- Dropping a candidate's condition or the asker's mark changes just the candidates that it alone keeps from the asker. So as many change as the finding's gain, and the demand may still show in a later explanation.
- Dropping the asker's condition or a candidate's mark changes the asker, whatever the gain.
- The asker's preferences set the order, and the candidates' break ties.
- An asker that's among its own candidates is treated like any other. So it can be its own partner, and then `find` gives no explanation.
- Nesting has no limit, other than the stack.
- A condition on a value of the wrong kind doesn't compile. `below`, `at_most`, `above` and `at_least` refuse text, a Bool or a list. `equals`, `differs_from`, `includes` and `excludes` refuse a list. `is_one_of` and `is_none_of` refuse a single number, text or Bool. Arrays and slices count as lists.
- Every comparison takes `my(…)`, a `Value` or an `Operand`, whose kind is only known at run time. If that kind is wrong, the condition isn't met.
- Names of attributes, marks, resources and requests, and text values, are compared exactly, including case. No toleration is a wildcard.
- Text values are printed as JSON strings, with every character that can't be seen escaped. So is a name that's empty, or has such a character, a space, a quote, a comma or a parenthesis, and every resource and holder in a printed stock. The blank symbols U+2800, U+16FE4, U+1D159, U+13441 and U+13442 count as characters that can't be seen. Letters that only look alike, such as a Latin and a Cyrillic "a", are printed as they are.
- An Int and a float are compared by their exact values, so 2 equals 2.0. NaN is neither equal to nor different from any number.
- Two lists are neither equal nor different, even as items of another list. A single value is never taken for a list of one.
- One item of another kind is enough to fail `is_none_of` or `excludes`, so 64 isn't none of `[32, "64"]`. An empty list passes both, against any value that's present.
- A condition that a party states twice counts once, but a preference that's stated twice adds its weight twice.
- `any_of` takes in the parts of any `any_of` that it's given, in their order, and `all_of` does the same with an `all_of`. So a condition that's grown part by part prints like the single group, and is the same demand.
- The exception is a group that doesn't come first and already has 20,000 parts, or has 1,000 and ends with a group of its own kind. It stays nested, since moving it each time would be slow. So a condition that's grown in front past 20,000 parts matches like the single group, but prints as groups within groups and is another demand.
- Apart from that merging of groups, conditions are the same demand only if they're written the same way. One that uses `my` is the same demand for every candidate that makes it, whatever their own values are.
- Findings that removed equally many keep the order in which they came up: the asker's conditions, and then the rest by candidate. For one candidate, that's its conditions, the asker's marks, its own marks, the asker's uses and then its own uses, each in the order they were first stated.
- Suggestions with equal gains keep the order of the findings, so the one that removed more comes first.
- Shortening keeps the findings that removed the most, and a tie at the cut goes to the earlier one. If a caller has put the findings in another order, it first puts those that removed the most back in front.
- A limit cuts only the findings, and never the suggestions, as rule 6 requires. So a shortened explanation can still be long, if many demands would each gain a partner.
- A negative limit is a failure that the caller can catch.
- Matching reserves nothing, so one offer can be a partner of many requests. It ignores names, so a placed request's own holding counts against it.
- An amount is from 0 to 2^63 − 1, is 0 until it's stated, and is replaced if it's stated again. A negative one, or a stock below what's held, is a failure that the caller can catch, and changes nothing.
- Conditions and preferences don't see resources.
- A use that finds no room is one demand for each resource and side. Its gain is 0, dropping it changes nothing, and a candidate that it removes counts toward no other gain. A use that removed nobody isn't listed.
- Each request in a queue is, in turn, already placed, told that its name is in use, placed with its first partner, waiting or unmatched. One that isn't placed takes nothing, and holds up nobody.
- A request needs room for what an offer uses, but placing takes nothing from the request's stock. Whatever the request itself holds still counts when telling waiting from unmatched.
- The names that an offer holds are listed in no promised order.
