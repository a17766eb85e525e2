# Notes

## Rules that must always hold
1. Each of my visitors is counted once: fully served, degraded, unsupported and unknown add up to the total that I sent.
2. A fallback counts only where its own needs are met, by the browser or by a fallback that I load before it. That goes for one that my site already loads, too.
3. A feature that's recorded as broken in a version is unsupported there, even if earlier versions had it.
4. Where nobody has recorded enough to tell, my visitors are unknown, and not served or shut out by a guess.
5. Unless I set a budget, nobody is shut out whom the recorded fallbacks could serve. With or without one, I ship no fallback that I could do without.
6. Only contributors and maintainers change the records, and nothing that a record refers to can vanish from under it.
7. Unless I set a budget, adding a component to my question never makes me ship more bytes from a family that it has nothing to do with, if that has ten or fewer, and at most 20 of my own have to wait in it.
8. When a report says `is_smallest: true`, no shipment serves the same visitors in fewer bytes.
9. My shipment is never larger than my budget.
10. A visitor is left out only if what I ship isn't sure to serve them, and a budget never changes the outcome of anyone who isn't left out.
11. When a report says `serves_most: true`, nothing within my budget serves more visitors.
12. I'm never charged bytes for a fallback that my site already loads.
13. Nobody who relies on such a fallback is called fully served.
14. On every degraded line, my page works if it runs `run_order` as given, or, where there's none, my own fallbacks first and then `load`.

## Other rules
- A support record stands for its version and the later ones, up to the next record of that feature in that browser. So a broken feature stays broken until a later version is recorded as supporting it.
- If a feature's first record in a browser says "supported", that's the contributor's statement that the earlier versions lack it, and not a guess under rule 4.
- Before a feature's first record in a browser, it's unknown if that record says "broken" or "missing". With no record, it's unknown too.
- A version that isn't recorded is unknown, even between two that are, and even if the components need nothing.
- An outcome is for the whole list of components. If one of them can't work in a version, it's unsupported, and no fallback is shipped for it. Nor is one shipped for unknown visitors.
- A fallback may stand in for a broken feature, as it does for a missing one.
- Without a budget, the fallbacks that an audience requires are those that serve every visitor who can be served, in the fewest bytes. One visitor is enough to ship a fallback. Nearly the fewest is good enough only from a large family, as README.md defines it.
- A budget only counts the visitors who would be degraded without it. Nothing is shipped to turn an unsupported group into an unknown one, or to shorten a `blocked_by`.
- A group that stays degraded under a budget keeps its `load` if all of that is shipped. Otherwise it gets another from the new shipment.
- On the largest catalogs, a budget's search that stops short may have no time to trade versions, and can then serve far fewer than the best shipment.
- A `max_bytes` of null is no budget. One of 0 still ships fallbacks that are recorded at 0 bytes.
- A fallback that my site already loads doesn't count toward the ten of a small family, or the twelve that a budget always searches to the end. Both hold while at most 20 of them have to wait in any one family. One that can never run in some degraded version counts as waiting too.
- Rule 7 goes by the family's size before the component is added, as well as after. A component has to do with a family only if it, or a fallback that bears on it, names a feature that the family's fallbacks name too. Degrading another version isn't enough.
- Where a needed feature's support is unknown but a fallback is sure to cover it, the fallback is shipped and the visitors are degraded.
- A version's `load` has no fallback that could be left out of that order, given those that my site already loads, though other shipped ones might serve it in fewer bytes. A fallback's `visitors` are those who load it.
- In a `run_order`, each of my own comes as early as it can run. One that bears on the question and adds a feature is listed even if that version could do without it.
- A blocker is always a component's own need. A fallback's unmet need counts against the feature that it would have provided.
- A version is one to three numbers below a million, compared as numbers. 10, 10.0 and 10.0.0 are one version.
- A name is 1 to 64 of a-z, 0-9, "-", "_" and ".", and starts with a letter or a digit. A path with a malformed name or version gets 404.
- In an audience, a browser's name may have capitals. Any other browser or version of up to 100 characters is counted as unknown, and not refused.
- A version that's listed twice in an audience counts twice. A group with no visitors gets no line.
- A report on no components, or on one that isn't recorded, gets 400. So does a component or a fallback that names a feature that isn't recorded.
- A repeat in `already_loaded` counts toward its 500 names. The 400 for names that aren't recorded gives the place of the first.
- Deleting a feature or a version that another record refers to gets 409.
- Strangers may ask for the largest reports, within README.md's limits, though that can keep others' reports waiting for seconds.
- Any contributor may change any record. Issuing a contributor a token ends their last one, and removing them leaves their records.
- Once a maintainer is told that a token has ended, nothing more is saved with it. A write that was on its way is refused. Writes with one contributor's token take turns.
