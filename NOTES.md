# Notes

## Open questions about the spec
Each has the answer that the service gives today.

- **What is "degraded"?** A visitor for whom the components work only with fallbacks. "Fully served" means that they work with none.
- **Is a feature that's broken in one version still broken in the next?** Yes, until a later version is recorded as supporting it. The spec only says "there", and this reading never promises support that nobody has seen.
- **May a fallback stand in for a broken feature?** Yes, as it does for a missing one.
- **Which fallbacks does an audience "require"?** Those that serve every visitor who can be served, in the fewest bytes. One visitor is enough to ship a fallback.
- **Who may do what?** Anyone may read the records and ask for a report. Changing the records takes a token from a maintainer.

## Rules that must always hold
1. Each of my visitors is counted once: fully served, degraded, unsupported and unknown add up to the total that I sent.
2. A fallback counts only where its own needs are met, by the browser or by a fallback that I ship and load before it.
3. A feature that's recorded as broken in a version is unsupported there, even if earlier versions had it.
4. Where nobody has recorded enough to tell, my visitors are unknown, and not served or shut out by a guess.
5. Nobody is shut out whom the recorded fallbacks could serve, and I ship no fallback that I could do without.
6. Only contributors and maintainers change the records, and nothing that a record refers to can vanish from under it.
