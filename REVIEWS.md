# Reviews

## 2027-01-07, at 47254f7
**No bug found.** All of this was tried on the built server, with Postgres.

- About 21,000 questions on 2,100 drawn catalogs of up to 13 fallbacks, with circles, ties, sizes of 0, gaps in the records, budgets and `already_loaded`. Each was checked against a separate model that tries every subset: outcomes, bytes, loads with nothing spare, blockers and visitors. Order, repeats and an unrelated fallback in `already_loaded` changed nothing.
- 60 drawn libraries of 20 to 150 features, at nine budgets each. Every shipment fitted, and served at least as many as README.md's simple method.
- Odd versions, names, numbers and JSON, paging, strangers, and an ended token.
- Up to 32 writers at once, reports during writes, and a second copy that was killed while saving. No acknowledged write was lost, and no report saw half of one.
- Questions with 1,000 features, 500 fallbacks and 1,000 groups, some with a circle of 490 of the site's own fallbacks. The slowest took 6.1 seconds. Callers who hung up left no work running.

### For the owner to decide
README.md or NOTES.md names each of these gaps. They could hurt a user, and the worst comes first.

1. **A report may count on a site running its own fallback late, and doesn't say so.** This is the open question in NOTES.md. Zephyr 2 lacks `promise` and `fetch`, and `fetch-shim` needs `promise`. With `already_loaded: ["fetch-shim"]`, it's `degraded`, with `"load": ["promise-shim"]`. If the site runs `fetch-shim` first, as the ticket's "from the start" suggests, those visitors get a broken page. Nothing in the reply tells this line from one that works in that order. Should the reply give the site's own fallbacks their place?
2. **A budget can serve far fewer visitors than it could, on a library of moderate size.** The reply does say `serves_most: false`. But README.md's remark that drawn libraries of 80 features and 320 versions were searched to the end gives the wrong idea: all five of that size in my 60 stopped short at some budgets, and so did two with 48 features. For example:
   - One component needs `f1` to `f80`. Shim `s`*i* provides `f`*i*, in 2,000 + 50*i* bytes. Six bundles of 25,000 bytes provide `f1` to `f8`, `f9` to `f16`, and so on. No fallback has needs.
   - Browsers `b1` to `b8` have versions 1 to 40, with 100 visitors each. In `b`*j*, `f`*i* is supported from version min(40, 1 + (11*ij* + *i*²) mod 41).
   - With `max_bytes` 200,000, it serves 4,300 degraded visitors, in 179,650 bytes. A shipment of 198,200 bytes serves 5,900. It's the one for versions 35, 36, 40, 23, 40, 24, 39 and 40 of the eight browsers, and later ones.
3. **Once a search stops short, more can give less.** On drawn libraries of 150 features, a larger budget served 123,436 visitors where a smaller one served 124,619. Naming one shim in `already_loaded` raised a shipment from 502,297 to 505,360 bytes. Those replies had `serves_most` or `is_smallest` false.
4. **One `supported` record shuts out every earlier version.** With `grid` recorded only in version 5, version 4 is `unsupported`, and not `unknown`. README.md warns contributors, but an adopter can't tell that nobody tested version 4.
5. **A stranger can hold the server's memory by not reading replies.** On a catalog where every line loads 480 fallbacks, 25 unread requests from one address took the server from 22 MB to about 1 GB in 40 seconds. A small report was still answered at once.

## 2027-01-07, second review, at a1215e3
**No bug found.** This one looked where the first didn't, also on the built server, with Postgres.

- About 12,000 questions on 1,500 drawn catalogs with 13 to 19 fallbacks to choose from, up to 10 more of the site's own, and 63 to 1,000 versions. Sizes and visitors went up to their limits, and budgets were at or a byte under a size that changes the answer. Each reply matched a separate model that tries every subset, and no `load` had anything to spare.
- 785 catalogs with 25 to 60 fallbacks to choose from, each asked again with its names shuffled and its audience reversed. Neither reply ever beat one that said `is_smallest` and `serves_most`.
- The build from before `already_loaded` (0d65934) beside this one, on one database. 390 questions without the list got the same replies, in the same total time, and an old token still worked.
- Reports and writes while the database dropped connections at random, went away, froze for 35 seconds, or had a table locked for as long. Callers got 503 or 504, no acknowledged write was lost, none was half saved, and the server recovered by itself.
- Four copies starting at once with no tables, paging under an English collation, and full-size reports with no table statistics or after many small ones (2.4 seconds at most).
- Behind a proxy, one adopter's slow reports didn't hold up another's, and a forged X-Forwarded-For didn't get around the rate limit. 1,500 wrong tokens locked nobody out.
- Names such as `null` and `healthz`, NUL in text, misspelled fields, and 32 contributors importing at once.

### For the owner to decide
The five gaps above still stand, and here is one more.

6. **A search that always runs to the end can run out of time, and then there's no report at all.** README.md says that a report may get 504, but the slowest that it tells of takes 9 seconds. I don't count this as a bug, since it took a catalog built for the purpose, which only a contributor could record. Should such a search stop short instead, and say so?
   - Each of ten starters provides `gate`, and needs its own key, `key0` to `key9`. For *i* from 1 to 490, link *i* provides `a`(*i*−1) and `c`(*i*−48) to `c`*i*. It needs `gate`, `a`*i*, and `c`(*i*−18) to `c`(*i*−1). Numbers have three digits and stop at 0, and every fallback is 1,000 bytes. One component needs `a000` and `c490`.
   - The audience is 200 browsers of five versions each. The browsers take the 120 sets of three keys in turn, and lack the other keys. The *n*th of the 1,000 versions, counting from 0, has every `a`, and the `c`s up to *n* mod 65, and lacks the later ones.
   - Without `already_loaded`, the report takes 4 seconds. With the 490 links in it, which leaves a family of ten, it gets 504 after 30 seconds.
   - With twelve starters, drawn keys, 100 links in `already_loaded` and `max_bytes` 6,000, where README.md says that the shipment is "always the best", two of three tries got 504 and the other took 27 seconds. The work stopped at the 504, and other adopters were answered meanwhile.
