# Browser Support for Components

An HTTP service on Postgres that compares the features that interface components need with what browser versions provide. Contributors keep the records. An adopter sends a list of components and their visitor counts, and gets back who is served, which fallbacks to ship, and which features shut out the most visitors.

## Running it
It needs Postgres 14 or later. `stet build` writes the program to tmp/main, and it creates its own tables.

    export DATABASE_URL=postgres://localhost/browser_support   # an empty database of yours
    export ADMIN_TOKEN=$(openssl rand -hex 16)                 # the maintainers' token
    tmp/main &

It listens on 127.0.0.1:8080, unless you set HOST or PORT. If it's called by a domain name, list that in HOSTS.

## An example
A maintainer gives a contributor a token. She records that Zephyr gained promises in 4 and fetch in 5, that fetch is broken in 6, and that a script can stand in for it.

    TOKEN=$(curl -s -X POST 127.0.0.1:8080/contributors/ann/token -H "Authorization: Bearer $ADMIN_TOKEN" | cut -d'"' -f4)
    put() { curl -s -X PUT "127.0.0.1:8080$1" -H "Authorization: Bearer $TOKEN" --json "$2"; }

    put /features/promise '{}'
    put /features/fetch '{"description": "Requests from scripts"}'
    for version in 3 4 5 6; do put /browsers/zephyr/versions/$version ''; done
    put /features/promise/support/zephyr/4 '{"status": "supported"}'
    put /features/fetch/support/zephyr/5 '{"status": "supported"}'
    put /features/fetch/support/zephyr/6 '{"status": "broken"}'
    put /components/search '{"needs": ["fetch"]}'
    put /fallbacks/fetch-shim '{"bytes": 900, "provides": ["fetch"], "needs": ["promise"]}'

An adopter needs no token.

    curl -s 127.0.0.1:8080/reports --json '{"components": ["search"], "audience": [
      {"browser": "zephyr", "version": "3", "visitors": 20},
      {"browser": "zephyr", "version": "5", "visitors": 700},
      {"browser": "zephyr", "version": "6", "visitors": 250},
      {"browser": "comet", "version": "1", "visitors": 30}]}'

```json
{
  "visitors": {"total": 1000, "fully_served": 700, "degraded": 250, "unsupported": 20, "unknown": 30},
  "shipment": {"bytes": 900, "is_smallest": true, "fallbacks": [{"name": "fetch-shim", "bytes": 900, "visitors": 250}]},
  "blockers": [{"feature": "fetch", "visitors": 20, "sole_blocker_for": 20, "needed_by": ["search"]}],
  "audience": [
    {"browser": "zephyr", "version": "3", "visitors": 20, "outcome": "unsupported", "is_recorded": true, "blocked_by": ["fetch"]},
    {"browser": "zephyr", "version": "5", "visitors": 700, "outcome": "fully_served", "is_recorded": true},
    {"browser": "zephyr", "version": "6", "visitors": 250, "outcome": "degraded", "is_recorded": true, "load": ["fetch-shim"]},
    {"browser": "comet", "version": "1", "visitors": 30, "outcome": "unknown", "is_recorded": false}
  ]
}
```

## Reading a report
| Outcome | Meaning |
|-|-|
| `fully_served` | The version has every feature that the components need. |
| `degraded` | They work only with fallbacks. `load` has those to load there, in order. |
| `unsupported` | Some need can't be met with any fallbacks. `blocked_by` has those needs. |
| `unknown` | The version isn't recorded, or the answer hangs on support that isn't. In the second case, `in_doubt` has the needs that may not be met. |

`shipment` serves everyone who can be served, and has no fallback to spare. If `is_smallest` is true, nothing does that in fewer bytes. It's false if the search reached its limit first, as it may when about a hundred overlapping fallbacks bear on one report. `blockers` starts with the feature that shuts out the most visitors, and one visitor may be under several.

## Routes
| Route | Who | Body |
|-|-|-|
| `POST /reports` | Anyone, 120 times a minute | Up to 500 `components`, and up to 1,000 groups in `audience`, each of up to 10^12 visitors |
| `GET /features`, `/browsers`, `/components`, `/fallbacks`, and each of those with `/:name` | Anyone | |
| `GET /features/:name/support` | Anyone | |
| `PUT`, `DELETE /features/:name` | Contributors | An optional `description`, of up to 1,000 characters |
| `PUT`, `DELETE /browsers/:name/versions/:version` | Contributors | |
| `PUT`, `DELETE /features/:name/support/:browser/:version` | Contributors | `status`: `supported`, `broken` or `missing` |
| `PUT`, `DELETE /components/:name` | Contributors | Up to 200 `needs` |
| `PUT`, `DELETE /fallbacks/:name` | Contributors | `bytes` up to 10^9, 1 to 50 `provides`, and up to 20 `needs` |
| `GET /contributors`, `POST /contributors/:name/token`, `DELETE /contributors/:name` | Maintainers, who may also contribute | |
| `GET /healthz` | Anyone | |

A PUT replaces the whole record, so it's safe to repeat. A list has `items`, and takes a `limit` of up to 100. If it has a `next`, pass that as `after` for the following page. A feature's support is listed whole. There's room for 1,000 features, 500 fallbacks, 10,000 versions and 200 support records of each feature, and one more gets 409.

## What's proved
- The four outcomes add up to the submitted total, and so does `total`.
- A feature that's recorded as broken in a version is never taken as native there. It's native only if that version or an earlier one is recorded as supporting it, with no record against it since.
- In an order of loading, every fallback's needs are met by the browser or by one before it, and the components' needs are met by the end. So fallbacks can't vouch for each other in a circle.
- Given a version's features and a list of fallbacks, it's judged fully served exactly when it has every need, and degraded only if some order of loading meets each need. It's judged unsupported only if no order could meet a need, even if every gap in the records turned out well, and unknown only if those gaps decide it.

**Checked on every report:** the chosen fallbacks serve every visitor who is counted as degraded. If they didn't, the request would fail.

**Only tested:** that the shipment is the smallest and has none to spare (against trying every subset), reading the records and picking out those that bear on a report, putting each verdict in the right line and total, the ranking of blockers, access, quotas and writes that race. test/largest.py fills every quota and asks for the largest reports, which take 1 to 6 seconds.
