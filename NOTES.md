# Notes

## Rules that must always hold
README.md defines a gap in the records, a family and a small family.

1. Each of my visitors is counted once: fully served, degraded, unsupported and unknown add up to the total that I sent.
2. A fallback counts only where its own needs are met, by the browser or by one that runs before it, even if my site already loads it. So my page works on every degraded line if it runs `run_order` as given, or, where there's none, the already loaded fallbacks and then `load`.
3. A feature that's recorded as broken in a version is unsupported there, even if earlier versions had it.
4. Where a gap in the records decides their outcome, my visitors are unknown, and not served or shut out by a guess.
5. Nobody is shut out whom the recorded fallbacks could serve, unless I set a budget and what I ship isn't sure to serve them. A budget changes nobody else's outcome.
6. I ship no fallback that I could do without, and never more bytes than my budget.
7. I'm never charged for a fallback that my site already loads, and nobody who relies on one is called fully served.
8. When a report says `is_smallest: true`, no shipment serves the same visitors in fewer bytes. When it says `serves_most: true`, none within my budget serves more visitors.
9. Unless I set a budget, adding a component to my question never makes me ship more bytes from a family that it has nothing to do with, if that's small both before and after. A component has to do with a family only if it, or a fallback that bears on it, names a feature that the family's fallbacks name too. Degrading another version isn't enough.
10. Only contributors and maintainers change the records, and nothing that a record refers to can vanish from under it.

## Other rules
These are the ones that neither SPEC.md nor README.md gives.

### Reports
- A version that isn't recorded is unknown, even between two that are, and even if the components need nothing.
- An outcome is for the whole list of components, so a version is unsupported if one of them can't work there. Nothing is shipped for unsupported or unknown visitors, even to shorten a `blocked_by` or to turn one outcome into the other.
- A fallback may stand in for a broken feature, or for one whose support is a gap, as it does for a missing one.
- A version's `load` has no fallback that could be left out of that order, given the already loaded ones, though other shipped ones might serve it in fewer bytes. A fallback's `visitors` are those who load it.
- A group that stays degraded under a budget keeps its `load` if all of that is shipped. Otherwise it gets another from the new shipment.
- In a `run_order`, each already loaded fallback comes as early as it can run. It's listed just if it bears on the question, can run there and adds a feature at that point, even if the version could do without it.
- A blocker is always a component's own need. A fallback's unmet need counts against the feature that it would have provided.

### Questions
- A browser's name may have capitals. Any other browser or version of up to 100 characters is counted as unknown, and a longer one gets 400.
- A version that's listed twice counts twice. A repeat in `components` or `already_loaded` counts toward its 500 names.
- A question on no components, or on one that isn't recorded, gets 400. A 400 for names that aren't recorded gives the place of the first.
- A `max_bytes` of null is no budget. One of 0 still ships fallbacks that are recorded at 0 bytes.

### Records
- A version is one to three numbers below a million, compared as numbers. 10, 10.0 and 10.0.0 are one version. A browser exists for as long as it has one.
- A name is 1 to 64 of a-z, 0-9, "-", "_" and ".", and starts with a letter or a digit. A path with a malformed name or version gets 404.
- A component or a fallback that names a feature that isn't recorded gets 400. Deleting a feature or a version that another record refers to gets 409.
- Any contributor may change any record. Issuing a contributor a token ends their last one, and removing them leaves their records.
- Once a maintainer is told that a token has ended, nothing more is saved with it. A write that was on its way is refused. Writes with one contributor's token take turns.
