# Notes

## Open questions about the spec
- **Does "how many each condition removed" count a candidate once, or under every condition that it fails?** Under every one. The counts then don't depend on the order of the conditions, but they can add up to more than the number of candidates.
- **Can the condition to drop be the other side's, or a warning mark?** Yes, since either can be all that stands between a request and a partner. A condition or a mark that several candidates share is one demand, and dropping it drops it from all of them.
- **Should the asker be able to drop a candidate's demand?** It can, and `drop_demand` edits every candidate that it's given. Following a suggestion to drop the mark "untrusted" makes them all tolerate it, even those that still don't match, and for later askers too. The alternative is to drop it only from the candidates that it would gain.
- **Should a condition that can never hold be refused?** It's accepted, and is never met. So it is with `includes(["cuda", "rdma"])` on a list that has both, `equals` of a list, `is_one_of("vision")` and `at_least("2.1")`. As a need it shows in the explanation, but as a preference it silently adds nothing. The alternative is to narrow the methods' types, so that these don't compile.
- **Should an asker that's among its own candidates be skipped?** It's treated like any other, since parties have no identity. So it can be its own partner, and then `find` gives no explanation. The alternative is a parameter for the position to leave out.
- **Should nesting have a limit?** It has none, so a condition that's nested several hundred thousand deep runs out of stack and panics. A limit would make `any_of` and `all_of` able to fail.
- **Whose preferences set the order?** The asker's. The candidates' preferences only break ties.

## Rules that must always hold
1. I'm matched with a partner exactly when each of us meets all of the other's conditions and tolerates all of the other's marks, whichever of us asks.
2. A missing attribute never satisfies a comparison, not even "differs from" or "is none of".
3. No preference, however heavy, gains me a partner or loses me one.
4. Every partner is listed once, and none comes after one that I prefer less.
5. I'm told exactly how many candidates each demand removed, and no demand is listed twice.
6. If I drop a suggested demand, I gain exactly as many partners as I was told, and every demand that would gain me some is suggested.
7. Dropping a demand changes nothing else about me or the candidates, so I lose no partner and no score moves.

## Other rules
- Names of attributes and marks, and text values, are compared exactly, including case. No toleration is a wildcard.
- Text values are printed as JSON strings, with every character that can't be seen escaped. So is a name that's empty, or has such a character, a space, a quote, a comma or a parenthesis. Letters that only look alike, such as a Latin and a Cyrillic "a", are printed as they are.
- An Int and a float are compared by their exact values, so 2 equals 2.0. NaN is neither equal to nor different from any number.
- Two lists are neither equal nor different, even as items of another list. A single value is never taken for a list of one.
- One item of another kind is enough to fail `is_none_of` or `excludes`, so 64 isn't none of `[32, "64"]`. An empty list passes both, whatever it's compared with.
- A condition that a party states twice counts once, but a preference that's stated twice adds its weight twice.
- Conditions are the same demand only if they're written the same way. One that uses `my` is the same demand for every candidate that makes it, whatever their own values are.
- Findings that removed equally many keep the order in which they came up: the asker's conditions, and then the rest by candidate. For one candidate, that's its conditions, the asker's marks and then its own marks, each in the order they were stated.
- Suggestions with equal gains keep the order of the findings, so the one that removed more comes first.
- Matching reserves nothing, so one offer can be a partner of many requests.
