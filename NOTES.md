# Notes

## Rules that must always hold
1. I'm matched with a partner exactly when each of us meets all of the other's conditions, tolerates all of the other's marks and has room for all that the other uses, whichever of us asks.
2. A missing attribute never satisfies a comparison, not even "differs from" or "is none of".
3. No preference, however heavy, gains me a partner or loses me one.
4. Every partner is listed once, and none comes after one that I prefer less.
5. I'm told exactly how many candidates each demand removed, and no demand is listed twice. However often I shorten an explanation, a finding that's kept has the counts that it had, and those that are kept and the number left out add up to the full one's findings.
6. If I drop a suggested demand, I gain exactly as many partners as I was told, however full the offers are, and every demand that would gain me some is suggested, even by a shortened explanation.
7. Dropping a demand changes nothing else about me or the candidates, so I lose no partner and no score moves. A candidate that I don't gain is left exactly as it was.
8. A call that compiles makes the condition that it's named for, with the value that I gave it.
9. No offer ever holds more than its stock. What it holds and what's left always add up to the stock.
10. A request is placed only with a partner, and none is left waiting or unmatched while an offer would be its partner.
11. Placing changes only what the offers hold, and never moves or evicts anything. A name that one of them holds takes nothing more.
12. When I release a name, each offer that held it gets back exactly what was taken, and nothing else changes.
13. If I'm told that a request is placed or already placed, that offer holds exactly its uses under its name.
14. A condition that I grow part by part matches the same partners as the single group.
15. Whatever the package prints, each character that can't be seen is escaped.

## Other rules
These are the ones that neither SPEC.md nor README.md gives.

- Names of attributes, marks, resources and requests, and text values, are compared exactly, including case. No toleration is a wildcard.
- An Int and a float are compared by their exact values, so 2 equals 2.0. NaN is neither equal to nor different from any number.
- Two lists are neither equal nor different, even as items of another list. A single value is never taken for a list of one.
- One item of another kind is enough to fail `is_none_of` or `excludes`, so 64 isn't none of `[32, "64"]`. An empty list passes both, against any value that's present.
- A condition that a party states twice counts once, but a preference that's stated twice adds its weight twice.
- Apart from the merging of groups, conditions are the same demand only if they're written the same way, so `any_of([x])` isn't `x`. One that uses `my` is the same demand for every candidate that makes it, whatever their own values are.
- A group isn't merged into one of its own kind if it's full and has parts in front of it. It's full at 20,000 parts, or at 1,000 if it ends with a group of its own kind.
- Findings that removed equally many keep the order in which they came up: the asker's conditions, and then the rest by candidate. For one candidate, that's its conditions, the asker's marks, its own marks, the asker's uses and then its own uses, each in the order they were first stated.
- If a caller has put the findings in another order, shortening first puts those that removed the most back in front, and ties keep the caller's order.
- What a request itself holds still counts when telling waiting from unmatched.
- Text values are printed as JSON strings. So is every resource and holder in a printed stock, and any other name that's empty, or has a space, a quote, a comma, a parenthesis or a character that can't be seen.
