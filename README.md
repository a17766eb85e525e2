# Browser Support for Components

This HTTP service tells you whether a library's interface components will work in your visitors' browsers. Contributors record the features that each component needs, the browser versions that support them, and the fallback scripts that can stand in for them. As an adopter, you send a list of components and your visitor counts. The report says who is served, which fallbacks to ship, and which features shut out the most visitors.

## Getting a report
Build and start the server. It needs Postgres 14 or later, and creates its own tables.

    stet build
    export DATABASE_URL=postgres://localhost/browser_support   # an empty database of yours
    export ADMIN_TOKEN=$(openssl rand -hex 16)                 # the maintainers' token
    tmp/main &
    curl -s --retry 5 --retry-connrefused 127.0.0.1:8080/healthz

A maintainer gives a contributor a token. She records that Zephyr gained promises in 4 and fetch in 5, that fetch is broken in 6, and that a script can stand in for it.

    TOKEN=$(curl -s -X POST 127.0.0.1:8080/contributors/ann/token -H "Authorization: Bearer $ADMIN_TOKEN" | cut -d'"' -f4)
    put() { curl -s -X PUT "127.0.0.1:8080$1" -H "Authorization: Bearer $TOKEN" --json "$2"; }

    put /features/promise '{}'
    put /features/fetch '{"description": "Requests from scripts"}'
    for version in 3 4 5 6; do put /browsers/zephyr/versions/$version ''; done
    put /features/promise/support/zephyr/4 '{"status": "supported"}'
    put /features/fetch/support/zephyr/5 '{"status": "supported"}'
    put /features/fetch/support/zephyr/6 '{"status": "broken"}'
    put /components/search '{"needs": ["fetch"]}'
    put /fallbacks/fetch-shim '{"bytes": 900, "provides": ["fetch"], "needs": ["promise"]}'

You need no token to ask for a report.

    curl -s 127.0.0.1:8080/reports --json '{"components": ["search"], "audience": [
      {"browser": "zephyr", "version": "3", "visitors": 20},
      {"browser": "zephyr", "version": "5", "visitors": 700},
      {"browser": "zephyr", "version": "6", "visitors": 250},
      {"browser": "comet", "version": "1", "visitors": 30}]}'

```json
{
  "visitors": {"total": 1000, "fully_served": 700, "degraded": 250, "unsupported": 20, "unknown": 30},
  "shipment": {"bytes": 900, "is_smallest": true, "fallbacks": [{"name": "fetch-shim", "bytes": 900, "visitors": 250}]},
  "blockers": [{"feature": "fetch", "visitors": 20, "sole_blocker_for": 20, "needed_by": ["search"]}],
  "audience": [
    {"browser": "zephyr", "version": "3", "visitors": 20, "outcome": "unsupported", "is_recorded": true, "blocked_by": ["fetch"]},
    {"browser": "zephyr", "version": "5", "visitors": 700, "outcome": "fully_served", "is_recorded": true},
    {"browser": "zephyr", "version": "6", "visitors": 250, "outcome": "degraded", "is_recorded": true, "load": ["fetch-shim"]},
    {"browser": "comet", "version": "1", "visitors": 30, "outcome": "unknown", "is_recorded": false}
  ]
}
```

Each group that has visitors gets a line in `audience`, with one of four outcomes.

| Outcome | Meaning |
|-|-|
| `fully_served` | The version has every feature that the components need. |
| `degraded` | Fallbacks are sure to meet its other needs. `load` lists those to load there, in order. |
| `unsupported` | No fallbacks could meet the needs in `blocked_by`, even if every gap in the records turned out well. |
| `unknown` | The version isn't recorded, or gaps in the records decide whether the needs in `in_doubt` are met. |

`shipment` has the fallbacks that serve everyone who can be served, even a single visitor, with none to spare. If `is_smallest` is true, nothing serves the same visitors in fewer bytes. `blockers` starts with the feature that shuts out the most visitors, and one visitor may be under several. The same question on the same records always gets the same answer.

## Keeping to a budget
To limit your page's weight, add `max_bytes` to the question. Here a second script could serve Zephyr 3 too, but both don't fit, so its 20 visitors are left out.

    put /fallbacks/promise-shim '{"bytes": 700, "provides": ["promise"], "needs": []}'

    curl -s 127.0.0.1:8080/reports --json '{"components": ["search"], "max_bytes": 1000, "audience": [
      {"browser": "zephyr", "version": "3", "visitors": 20},
      {"browser": "zephyr", "version": "6", "visitors": 250}]}'

The report gains this field.

```json
"budget": {"max_bytes": 1000, "bytes_for_all": 1600, "left_out": 20, "serves_most": true}
```

`bytes_for_all` is the shipment's size without a budget. If that fits, the rest of the report is unchanged. Otherwise the shipment serves as many of the degraded visitors as it can, in the fewest bytes, perhaps with fallbacks that it wouldn't have used. If `serves_most` is true, no shipment within the budget serves more.

A degraded group that the shipment isn't sure to serve gets `is_left_out`, and is counted in `left_out`. It becomes `unsupported` or `unknown`, as if the fallbacks that your page has were the only ones recorded, and the totals and blockers count it so. Nobody else's outcome changes.

## Fallbacks that you already load
If your pages load some of the recorded fallbacks anyway, name them in `already_loaded`, in any order. They aren't shipped or listed in a `load`, and count toward no size or budget. A version that relies on one is still `degraded`, though its `load` may be empty. Repeats change nothing, and nor does a fallback that doesn't bear on the question. A name that isn't recorded gets 400.

**An already loaded fallback only counts where its own needs are met.** It has to *wait* in a version where it can't run without a shipped one. Here `fetch-shim` waits for `promise-shim`, and the line says so in its `run_order`.

    curl -s 127.0.0.1:8080/reports --json '{"components": ["search"], "already_loaded": ["fetch-shim"],
      "audience": [{"browser": "zephyr", "version": "3", "visitors": 20}]}'

```json
{"browser": "zephyr", "version": "3", "visitors": 20, "outcome": "degraded", "is_recorded": true,
 "load": ["promise-shim"], "run_order": ["promise-shim", "fetch-shim"]}
```

If a degraded line has no `run_order`, first run each already loaded fallback that can run, once its needs are met, and then run `load`. A line has a `run_order` exactly when that wouldn't work. It's then the version's whole order, so run it as given.

## How good the shipment is
No quick method always finds the best shipment, so a large search stops short, and the report says so. **Once a search stops short, a larger budget or a longer `already_loaded` may give a worse answer.**

### Its size
Fallbacks are searched a *family* at a time. Of those that bear on the question, two are related if one provides a feature that the other provides or needs, and some degraded version lacks that feature, even with the already loaded fallbacks that can run there from the start. A family is all that are related, directly or through others.

A family is *crowded* if more than 20 of its already loaded fallbacks wait, or can never run, in some degraded version. It's *small* if it isn't crowded, and has at most ten fallbacks besides the already loaded ones. From each small family, the shipment takes the fewest bytes for the visitors who are served. If every family is small, `is_smallest` is true.

The other families share a search of a few tenths of a second, which a few dozen overlapping fallbacks can use up. Then `is_smallest` is false, and no bound is promised. These excesses were measured with one family in the report.

| Fallbacks in the family | Six for each component, all needing one helper, against the smallest | Drawn bundles of five features, against the best that a long search found |
|-|-|-|
| Up to 60 | None | None |
| 70 to 120 | 1 to 9% | 0 to 16% |
| 180 to 500 | 11 to 21% | 15 to 31% |

### Whom a budget serves
All components compete for one budget, so an unrelated one may change a family's share. When not everything fits, you can expect the following.
- If no family is crowded, and at most twelve fallbacks bear on the question besides the already loaded ones, the shipment is the best. `serves_most` and `is_smallest` are then true.
- Otherwise the search for the best has a few tenths of a second, which is often enough. A library with 48 features, a shim for each, six bundles and 200 versions takes about 0.03 seconds.
- If it stops short, it spends about as long again trading some versions for others. If anyone is left out then, `serves_most` is false, and another shipment may serve more, or as many in fewer bytes.
- It never serves fewer visitors than a simple method would. That takes the degraded lines without a budget, most visitors first and ties in order, and keeps each line's `load` if all that's kept still fits.
- On the densest catalogs there may be no time to trade. Expect little more than the simple method there, which can be far fewer than the best.

On a library of 80 shims, six bundles and eight browsers of 40 versions, expect at least 95% as many visitors as the best shipment serves. That isn't promised of every catalog. It was measured against an exact method, and the slowest report took 1.0 seconds.

| Libraries | Questions | Served as many as the best |
|-|-|-|
| The fixed one in test/libraries.py, with three audiences, at every 5,000 bytes from 60,000 to 305,000 | 150 | All |
| 30 that test/libraries.py draws | 90 | All |
| 50 drawn in other ways, some with bundles that overlap or shims that need others | 350 | All |

## Routes and limits
| Route | Who | Body |
|-|-|-|
| `POST /reports` | Anyone, 120 times a minute | Up to 500 `components`, and up to 1,000 groups in `audience`, each of up to 10^12 visitors. An optional `max_bytes`, from 0 to 10^12, and up to 500 names in `already_loaded` |
| `GET /features`, `/browsers`, `/components`, `/fallbacks`, and each of those with `/:name` | Anyone | |
| `GET /features/:name/support` | Anyone | |
| `PUT`, `DELETE /features/:name` | Contributors | An optional `description`, of up to 1,000 characters |
| `PUT`, `DELETE /browsers/:name/versions/:version` | Contributors | |
| `PUT`, `DELETE /features/:name/support/:browser/:version` | Contributors | `status`: `supported`, `broken` or `missing` |
| `PUT`, `DELETE /components/:name` | Contributors | Up to 200 `needs` |
| `PUT`, `DELETE /fallbacks/:name` | Contributors | `bytes` up to 10^9, 1 to 50 `provides`, and up to 20 `needs` |
| `GET /contributors`, `POST /contributors/:name/token`, `DELETE /contributors/:name` | Maintainers, who may also contribute | |
| `GET /healthz` | Anyone | |

A PUT replaces the whole record, so it's safe to repeat. A list has `items`, and takes a `limit` from 1 to 100. If it has a `next`, pass that as `after` for the following page. A feature's support is listed whole. There's room for 1,000 features, 500 fallbacks, 10,000 versions and 200 support records of each feature, and one more gets 409.

### Recording support
A support record stands for its version and the later ones, up to the feature's next record in that browser. There's a *gap* in the records if the browser has none for the feature, or for the versions before a first one that says `broken` or `missing`.

**Record the earliest version that has the feature.** A first record of `supported` states that every earlier version lacks it. So if you only record the newest version, visitors on all the older ones are counted as degraded or unsupported.

### Running the server
It listens on 127.0.0.1:8080, unless you set HOST or PORT. If it's called by a domain name, list that in HOSTS. Behind a proxy, set STET_BEHIND_PROXY, or all adopters count as one address.

Each copy of the server makes three reports at a time, and at most two for one address. Another waits for up to five seconds, and then gets 503 with the code `busy`. So a stranger's large reports can keep others waiting. A report that isn't made in 30 seconds gets 504.

With every quota full, the largest reports that were tried take up to about 6 seconds, or 10 with a budget or `already_loaded`. The server peaked near 950 MB with three at once, and at 380 MB for one with a budget and the longest `run_order`s. Replies that are waiting to be read come on top of that, at up to 70 MB each.

## What's proved
These hold for every report that's made, given the records that were read. The claims are on `make` in src/report.stet and `make_within` in src/budget.stet, and src/rules.stet defines their terms.
- **Totals.** The lines are those of the groups that have visitors, in order. Each outcome's total is the sum of its lines, and the four add up to `total`, which is the submitted total.
- **Outcomes.** Unless a budget leaves it out, each line has the outcome, `blocked_by` and `in_doubt` that the table of outcomes gives it, with support read as "Recording support" says.
- **Loading.** A page works if it does what its line says. Each fallback's needs are met by the browser or by one that runs before it, and so, by the end, are the components'. All of `load` is shipped, and a `run_order` has only `load`, in order, and already loaded fallbacks.
- **The shipment.** It has only recorded fallbacks, at their recorded sizes, and `bytes` is their sum. None is already loaded, and some degraded visitors couldn't be served without each.
- **Blockers.** Every feature that shuts visitors out is listed, with the visitors on the lines that it blocks, and the largest comes first.
- **Budgets.** `bytes_for_all` and `left_out` are right, and a budget that everything fits in changes nothing else. Lines are left out and judged again just as "Keeping to a budget" says, and the others keep their outcomes.

It's also proved that the fallbacks and support records that a report ignores would change no line, though that doesn't cover a line that's left out. Every route that writes is proved to take a token, and those in src/contributors.stet a maintainer's role.

The proofs don't cover the SQL, gathering the right components and browsers from it, the route's passing those on, or writing the JSON. They trust how a version and a browser's name are read, whose token is whose, who is a maintainer, whether a token has ended, and the primary key that keeps fallbacks' names distinct. Nor do they say that a report is made at all.

The searches aren't proved to find enough fallbacks, or to keep to a budget. **Every report checks both as it runs,** and the request fails if either is wrong. The proof of loading relies on that check, and with a budget so does the proof that nothing is spare. Foreign keys check on every write that nothing that a record refers to vanishes.

## What's only tested
Everything else is only tested, including the following.
- `is_smallest`, `serves_most`, how many visitors a budget serves and the promises in "How good the shipment is" are tested on drawn catalogs, against exact methods such as trying every subset. So is that an unrelated component adds nothing to a small family's share.
- Every field of a report is compared with src/model.tests, which shares no code with the program. That covers a `load` with nothing to spare, when a line has a `run_order` and what else that lists, each fallback's `visitors`, `sole_blocker_for`, `needed_by`, repeats and the order of ties.
- Tests of the routes cover the limits, writes that race, tokens that end, and an `already_loaded` that doesn't bear on the question.
- The scripts in test/ fill every quota, and ask the built server for the slowest and the widest reports.

`stet prove` checks the proofs, and `stet test --scripts` runs the tests and those scripts. It leaves out the two longer ones in slow/.
