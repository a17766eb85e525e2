# Browser Support for Components

An HTTP service on Postgres that compares the features that interface components need with what browser versions provide. Contributors keep the records. An adopter sends a list of components and their visitor counts, and gets back who is served, which fallbacks to ship, and which features shut out the most visitors.

## Running it
It needs Postgres 14 or later. `stet build` writes the program to tmp/main, and it creates its own tables.

    export DATABASE_URL=postgres://localhost/browser_support   # an empty database of yours
    export ADMIN_TOKEN=$(openssl rand -hex 16)                 # the maintainers' token
    tmp/main &

It listens on 127.0.0.1:8080, unless you set HOST or PORT. If it's called by a domain name, list that in HOSTS.

## An example
A maintainer gives a contributor a token. She records that Zephyr gained promises in 4 and fetch in 5, that fetch is broken in 6, and that a script can stand in for it.

    TOKEN=$(curl -s -X POST 127.0.0.1:8080/contributors/ann/token -H "Authorization: Bearer $ADMIN_TOKEN" | cut -d'"' -f4)
    put() { curl -s -X PUT "127.0.0.1:8080$1" -H "Authorization: Bearer $TOKEN" --json "$2"; }

    put /features/promise '{}'
    put /features/fetch '{"description": "Requests from scripts"}'
    for version in 3 4 5 6; do put /browsers/zephyr/versions/$version ''; done
    put /features/promise/support/zephyr/4 '{"status": "supported"}'
    put /features/fetch/support/zephyr/5 '{"status": "supported"}'
    put /features/fetch/support/zephyr/6 '{"status": "broken"}'
    put /components/search '{"needs": ["fetch"]}'
    put /fallbacks/fetch-shim '{"bytes": 900, "provides": ["fetch"], "needs": ["promise"]}'

An adopter needs no token.

    curl -s 127.0.0.1:8080/reports --json '{"components": ["search"], "audience": [
      {"browser": "zephyr", "version": "3", "visitors": 20},
      {"browser": "zephyr", "version": "5", "visitors": 700},
      {"browser": "zephyr", "version": "6", "visitors": 250},
      {"browser": "comet", "version": "1", "visitors": 30}]}'

```json
{
  "visitors": {"total": 1000, "fully_served": 700, "degraded": 250, "unsupported": 20, "unknown": 30},
  "shipment": {"bytes": 900, "is_smallest": true, "fallbacks": [{"name": "fetch-shim", "bytes": 900, "visitors": 250}]},
  "blockers": [{"feature": "fetch", "visitors": 20, "sole_blocker_for": 20, "needed_by": ["search"]}],
  "audience": [
    {"browser": "zephyr", "version": "3", "visitors": 20, "outcome": "unsupported", "is_recorded": true, "blocked_by": ["fetch"]},
    {"browser": "zephyr", "version": "5", "visitors": 700, "outcome": "fully_served", "is_recorded": true},
    {"browser": "zephyr", "version": "6", "visitors": 250, "outcome": "degraded", "is_recorded": true, "load": ["fetch-shim"]},
    {"browser": "comet", "version": "1", "visitors": 30, "outcome": "unknown", "is_recorded": false}
  ]
}
```

## Reading a report
| Outcome | Meaning |
|-|-|
| `fully_served` | The version has every feature that the components need. |
| `degraded` | They work only with fallbacks. `load` has those to load there, in order. There may also be [a `run_order`](#fallbacks-that-a-site-already-loads). |
| `unsupported` | Some need can't be met with any fallbacks. `blocked_by` has those needs. |
| `unknown` | The version isn't recorded, or the answer hangs on support that isn't. In the second case, `in_doubt` has the needs that may not be met. |

`shipment` serves everyone who can be served, unless there's [a budget](#a-budget-of-bytes), and has no fallback to spare. If `is_smallest` is true, nothing serves the same visitors in fewer bytes. Among shipments of one size, the same question on the same records always gets the same one. `blockers` starts with the feature that shuts out the most visitors, and one visitor may be under several.

### How small the shipment is
Among the fallbacks that bear on a report, two are *related* if one provides a feature that the other provides or needs, and some degraded version in the audience doesn't have that feature natively. Fallbacks that are related, directly or through others, make one *family*.

From each family of ten fallbacks or fewer, the shipment takes the fewest bytes possible, whatever else is in the report. If no family is larger than that, `is_smallest` is true. There's [one exception](#fallbacks-that-a-site-already-loads), where more than 20 of a site's own fallbacks have to wait.

The larger families share a search of a few tenths of a second. If that runs out for any of them, `is_smallest` is false, as it may be with a few dozen overlapping fallbacks in a family. No bound is promised then. These are the excesses that were measured, with one family in the report:

| Fallbacks in the family | Six for each component, all needing one helper, against the smallest | Drawn bundles of five features, against the best that a long search found |
|-|-|-|
| Up to 60 | None | None |
| 70 to 120 | 1 to 9% | 0 to 16% |
| 180 to 500 | 11 to 21% | 15 to 31% |

## A budget of bytes
One visitor on an old browser is enough to ship a fallback. To stay under a limit on page weight, add `max_bytes` to the question. Here a second script could serve Zephyr 3 too, but both don't fit.

    put /fallbacks/promise-shim '{"bytes": 700, "provides": ["promise"], "needs": []}'

    curl -s 127.0.0.1:8080/reports --json '{"components": ["search"], "max_bytes": 1000, "audience": [
      {"browser": "zephyr", "version": "3", "visitors": 20},
      {"browser": "zephyr", "version": "6", "visitors": 250}]}'

```json
{
  "visitors": {"total": 270, "fully_served": 0, "degraded": 250, "unsupported": 20, "unknown": 0},
  "shipment": {"bytes": 900, "is_smallest": true, "fallbacks": [{"name": "fetch-shim", "bytes": 900, "visitors": 250}]},
  "blockers": [{"feature": "fetch", "visitors": 20, "sole_blocker_for": 20, "needed_by": ["search"]}],
  "audience": [
    {"browser": "zephyr", "version": "3", "visitors": 20, "outcome": "unsupported", "is_recorded": true, "blocked_by": ["fetch"], "is_left_out": true},
    {"browser": "zephyr", "version": "6", "visitors": 250, "outcome": "degraded", "is_recorded": true, "load": ["fetch-shim"]}
  ],
  "budget": {"max_bytes": 1000, "bytes_for_all": 1600, "left_out": 20, "serves_most": true}
}
```

The shipment is never larger than `max_bytes`. It serves as many as possible of the visitors who would be degraded without a budget, and has the fewest bytes for that many. It may use fallbacks that wouldn't be shipped without a budget. The same question on the same records always gets the same answer.

A group that would be degraded stays so if the shipment is sure to serve it. Otherwise its line has `is_left_out`, and is `unsupported` or `unknown`, as if the shipped fallbacks were the only ones recorded. A budget changes nobody else's outcome. The totals and blockers count the lines as they now stand.

| In `budget` | Meaning |
|-|-|
| `bytes_for_all` | The shipment's bytes without a budget. If that fits, the rest of the reply is just as without one. |
| `left_out` | The visitors in the groups that are left out. |
| `serves_most` | If it's true, no shipment within the budget serves more visitors. |

### How good the shipment is
- If twelve fallbacks or fewer bear on the report and `bytes_for_all` doesn't fit, it's the best, and `serves_most` and `is_smallest` are true. That has the same exception for more than 20 waiting.
- With more, the search for the best has a few tenths of a second. That's often enough: one library with 48 features, a shim for each, six bundles and 200 versions takes about 0.03 seconds.
- Otherwise it stops short, and spends about as long again trading some versions for others. If anyone is left out then, `serves_most` is false. Some other shipment may serve more, or as many in fewer bytes.
- On a library with a shim for each of 80 features, a few bundles and 320 versions, expect at least 95% as many visitors as the best shipment serves, in about a second at most. That's measured, as below, and isn't promised of every catalog.
- **Once a search stops short, a larger budget or a longer `already_loaded` may give a worse answer.** That goes for a shipment's size too, when `is_smallest` is false.
- It never serves fewer visitors than this method would: take the degraded lines of the report without a budget, most visitors first and ties in order, and keep each line's `load` if all that's kept still fits. On the largest questions, expect little more than that.

These were measured against an exact method, on libraries of 80 shims, six bundles and eight browsers of 40 versions. The slowest report took 1.0 seconds.

| Libraries | Questions | Served as many as the best |
|-|-|-|
| The fixed one in test/libraries.py, with three audiences, at every 5,000 bytes from 60,000 to 305,000 | 150 | All |
| 30 that test/libraries.py draws | 90 | All |
| 50 drawn in other ways, some with bundles that overlap or shims that need others | 350 | All |

Nothing spare is shipped, and `is_smallest` and the promise about small families apply to the visitors who are served. But all components compete for one budget, so an unrelated one may change a family's share.

## Fallbacks that a site already loads
If your pages load some of the recorded fallbacks anyway, name them in `already_loaded`. They aren't shipped, add nothing to `bytes` or `bytes_for_all`, and use none of a budget. Here the site's `promise-shim` lets `fetch-shim` serve Zephyr 3 too, within the same budget.

    curl -s 127.0.0.1:8080/reports --json '{"components": ["search"], "max_bytes": 1000,
      "already_loaded": ["promise-shim"], "audience": [
      {"browser": "zephyr", "version": "3", "visitors": 20},
      {"browser": "zephyr", "version": "6", "visitors": 250}]}'

```json
{
  "visitors": {"total": 270, "fully_served": 0, "degraded": 270, "unsupported": 0, "unknown": 0},
  "shipment": {"bytes": 900, "is_smallest": true, "fallbacks": [{"name": "fetch-shim", "bytes": 900, "visitors": 270}]},
  "blockers": [],
  "audience": [
    {"browser": "zephyr", "version": "3", "visitors": 20, "outcome": "degraded", "is_recorded": true, "load": ["fetch-shim"]},
    {"browser": "zephyr", "version": "6", "visitors": 250, "outcome": "degraded", "is_recorded": true, "load": ["fetch-shim"]}
  ],
  "budget": {"max_bytes": 1000, "bytes_for_all": 900, "left_out": 0, "serves_most": true}
}
```

A version that relies on one of yours is `degraded`. Its `load` has only what the page still has to load there, and may be empty. A line that a budget leaves out is judged as if yours and the shipped fallbacks were the only ones recorded. Order and repeats in the list don't matter, and a fallback that doesn't bear on the question changes nothing. A name that isn't recorded gets 400.

**One of yours only counts where its own needs are met.** With `["fetch-shim"]` as the list, `promise-shim` is shipped, and is Zephyr 3's whole `load`. Your `fetch-shim` has to *wait* there, and the line says so:

```json
{"browser": "zephyr", "version": "3", "visitors": 20, "outcome": "degraded", "is_recorded": true,
 "load": ["promise-shim"], "run_order": ["promise-shim", "fetch-shim"]}
```

- If a degraded line has no `run_order`, first run those of yours that can run, each once its needs are met, and then `load`.
- It has a `run_order` exactly when that wouldn't work. Run that as given. It's the whole order for the version: its `load`, in the same order, with yours in their places, whether they wait or not. It leaves out any of yours that can't run there, would add no feature at that point, or doesn't bear on the question.

The promises about the shipment's size and about budgets apply to what's still lacking. A feature that yours give a version without waiting counts as native in relating fallbacks, and yours don't count toward the ten or the twelve. The one exception is a family in which **more than 20 of yours have to wait**, each in some degraded version. That counts as a large family, however few others it has, so `is_smallest` may be false and an unrelated component may add to its share. A budget's search may then stop short too, even among twelve.

## Routes
| Route | Who | Body |
|-|-|-|
| `POST /reports` | Anyone, 120 times a minute | Up to 500 `components`, and up to 1,000 groups in `audience`, each of up to 10^12 visitors. An optional `max_bytes`, from 0 to 10^12, and up to 500 names in `already_loaded` |
| `GET /features`, `/browsers`, `/components`, `/fallbacks`, and each of those with `/:name` | Anyone | |
| `GET /features/:name/support` | Anyone | |
| `PUT`, `DELETE /features/:name` | Contributors | An optional `description`, of up to 1,000 characters |
| `PUT`, `DELETE /browsers/:name/versions/:version` | Contributors | |
| `PUT`, `DELETE /features/:name/support/:browser/:version` | Contributors | `status`: `supported`, `broken` or `missing`. See the warning below |
| `PUT`, `DELETE /components/:name` | Contributors | Up to 200 `needs` |
| `PUT`, `DELETE /fallbacks/:name` | Contributors | `bytes` up to 10^9, 1 to 50 `provides`, and up to 20 `needs` |
| `GET /contributors`, `POST /contributors/:name/token`, `DELETE /contributors/:name` | Maintainers, who may also contribute | |
| `GET /healthz` | Anyone | |

**When you record support, record the earliest version that has the feature.** If a feature's first record in a browser says `supported`, you're stating that it arrived in that version, and that every earlier one lacks it. So if you only record the newest version, visitors on all the older ones are counted as degraded or unsupported.

A PUT replaces the whole record, so it's safe to repeat. A list has `items`, and takes a `limit` of up to 100. If it has a `next`, pass that as `after` for the following page. A feature's support is listed whole. There's room for 1,000 features, 500 fallbacks, 10,000 versions and 200 support records of each feature, and one more gets 409.

Each copy of the server makes three reports at a time, and at most two for one address. Another waits for up to five seconds, and then gets 503 with the code `busy`. Behind a proxy, set STET_BEHIND_PROXY, or all adopters count as one address. With every quota full, the largest reports that were tried take up to about 6 seconds, or 10 with a budget or `already_loaded`. The server peaked near 950 MB with three at once, and at 380 MB for one with a budget and the longest `run_order`s. Replies that are waiting to be read come on top of that, at up to 70 MB each. A report that isn't made in 30 seconds gets 504.

## What's proved
These hold for every report that's made, given the records that were read. The claims are on `make` in src/report.stet and `make_within` in src/budget.stet, and src/rules.stet defines their terms.
- **Totals.** Each group that has visitors gets one line, in order. Each outcome's total is the sum of its own lines. The four add up to the submitted total, and so does `total`.
- **Support.** A version has a feature by itself exactly when it or an earlier version is recorded as supporting it, with no record against it since. The feature is a *gap* in the records exactly when it has no record up to that version, and its first later one, if any, says "broken" or "missing". Otherwise the version lacks it.
- **Outcomes.** Unless a budget leaves its line out, a version is:
  - fully served exactly when it has every need by itself, whatever your site already loads.
  - otherwise degraded, if recorded fallbacks are sure to meet every need.
  - unsupported only if some need couldn't be met even if every gap turned out well. `blocked_by` has just those needs.
  - unknown only if it isn't recorded, or if the gaps decide it. In the second case, `in_doubt` has just the needs that aren't sure to be met.
- **Loading.** Each fallback in a line's `load` is shipped. A page works if it runs the line's `run_order`, or where there's none, all of your own that can run and then `load`: each fallback's needs are met by the browser or by one that runs before it. A `run_order` has only `load`, in order, and your own. By the end, the components' needs are met. So fallbacks can't vouch for each other in a circle, and nothing relies on a feature that's broken in that version unless a fallback has provided it.
- **The shipment.** It has only recorded fallbacks, at their recorded sizes, and `bytes` is their sum. None of them is named in `already_loaded`. None is spare: without it, some degraded visitors couldn't be served by the rest and your site's own.
- **Blockers.** Every feature that shuts visitors out is listed, with the visitors on the lines that it blocks, and the largest comes first.
- **Budgets.** A line is left out only if it would be degraded without a budget, and the shipped fallbacks and your site's own aren't sure to serve it. It's then judged as if those were the only ones recorded. Every other line keeps its outcome, though a degraded one's `load` may change. `left_out` counts the visitors who are left out, and `bytes_for_all` is the bytes without a budget. If that fits, the rest of the report is the same as without one. If it doesn't, how many visitors the budget serves is only tested.

Two more things are proved:
- A report ignores the fallbacks and the support records that don't bear on it. Each line is just as right with them included, unless a budget left it out, which this proof doesn't cover.
- Every route that writes takes a token, including any that's added later. The routes in src/contributors.stet take a maintainer's role.

**Where the proofs stop.** They don't cover the SQL, gathering the right components and browsers from it, the route's passing those on, or writing the JSON. They take on trust how a version's text and a browser's name are read, whose token is whose, who has a maintainer's role, and whether a token has ended. They also take it that no two fallbacks have one name, which a primary key sees to. Nor do they say that a report is made at all, rather than refused or stopped.

**Checked at run time.** The search for fallbacks isn't proved to find enough, or to keep to a budget. So every report checks that its shipment serves the visitors that it was chosen for, and fits any budget. If not, the request fails. Loading relies on this check, and with a budget so does the proof that nothing is spare. On every write, foreign keys keep whatever a record refers to from vanishing.

**Only tested.** All that the proofs don't cover, including:
- That the shipment is the smallest when `is_smallest` says so, that a small family's share is the smallest, and that an unrelated component doesn't add to that share.
- That `serves_most` is right, and all else in "How good the shipment is".
- That a `load` has nothing to spare, and that a fallback in `already_loaded` changes nothing if it doesn't bear on the question.
- That a line has a `run_order` only when it needs one, and which of your own that lists beyond those that it needs.
- That no fallback or blocker is listed twice, each fallback's `visitors`, a blocker's `sole_blocker_for` and `needed_by`, and the order of ties.
- Quotas, and writes that race.

The main tests are these:
- src/drawn.tests sends drawn writes and questions through the routes, with and without `already_loaded`, and checks every field of each report against src/model.tests, which shares no code with the program and tries every subset of the fallbacks.
- src/choice.tests draws catalogs with many families, finds them by the definition above, and tries every cheaper subset of each. It also adds unrelated components to drawn questions.
- src/budget.tests and src/triage.tests draw catalogs where a budget has to choose between groups, and try every subset at each budget that changes the answer. They also stop the search early, and try the trading by itself. src/ceiling.tests tries every subset against the bound by which it rules shipments out.
- src/main.tests finds the routes by itself, and has strangers and former contributors try each write, even with a token that ends while the write is on its way. It also tests that no reply tells an outsider who has a token.
- The scripts in test/ fill every quota, and ask the built server for the slowest reports, the widest, those on long chains of fallbacks, one on fifty families of ten, some with budgets or hundreds of fallbacks already loaded, and 60 large ones at once. test/libraries.py compares budgets on libraries of 80 shims with the best shipment, and test/waiting_chains.py times reports with 20 to 490 of a site's fallbacks waiting in a family. One removes a contributor who is writing without a pause. slow/every_size.py asks for reports of a hundred sizes, and slow/waiting.py for full-size ones with hundreds of a site's fallbacks waiting. Those two aren't part of `stet test --scripts`.
