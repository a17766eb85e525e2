// The route by which an adopter asks for a report. Nothing of the request is saved.
import error
import json { Json }
import sql { Row }
import server/db { Tx }
import server/http { Anyone }
import server/rate
import server/slots
import server/verbs { Verbs }
import ./access
import ./catalog { Browser, Catalog, Component }
import ./components
import ./fallback { Fallback }
import ./fallbacks
import ./name { Name }
import ./report { Audience, MaxBytes, Report }
import ./support { Record }
import ./version { Version }

pub fn add_routes(edit router: http.Router<access.Identity>) {
  // The quotas bound a report's work, and the limit on reports at once protects other requests. So
  // `cpu` is above the time limit of 30 s, and never stops one. The most memory that one takes is
  // about 380 MB, when the audience has 200 browsers.
  options = http.Options { max_body: 1 << 20, memory: 512 << 20, cpu: 60s }
  router.with(options, group => group.read("POST /reports", make_report))
}

type Reports {}
Reports is http.Limit { rate = rate.Rate { name: "reports", n: 120, per: 1m } }

type ComponentNames = List<Name> where 1 <= it.size <= 500
type FallbackNames = List<Name> where it.size <= 500

data Question is Json {
  components: ComponentNames,
  audience: Audience,
  max_bytes: MaxBytes? = none,
  already_loaded: FallbackNames? = none,
}

// The largest report takes seconds and hundreds of megabytes. If a crowd of those all ran at once,
// none would finish in time. One address can't take every place, so others needn't wait behind it.
const most_at_once = 3
const most_for_one_address = 2
const longest_wait = 5s

fn make_report(_: Anyone<Reports>, request: http.Request, question: Question) -> Report {
  slots.run_when_free(
    "reports",
    () => most_at_once,
    longest_wait,
    max_per_tenant: most_for_one_address,
    () => answer(request, question),
  )
    else fail error.with_retry_after(
      error.unavailable("too many reports are being made", code: "busy"),
      longest_wait,
    )
}

fn answer(request: http.Request, question: Question) -> Report {
  // One snapshot, so that a contributor's change is either wholly in the report or not at all.
  records = db.snapshot(tx => read_catalog(edit tx, question))
  request.compute(() => if question.max_bytes is some(max_bytes) {
    report.make_within(records, question.audience, max_bytes)
  } else {
    report.make(records, question.audience)
  })
}

fn read_catalog(edit tx: Tx, question: Question) -> Catalog {
  // It keeps enough of the fallbacks, and asks for the support of every feature in play, as
  // rules.the_rest_changes_nothing requires. What the statements return is only tested.
  claim if succeeds {
    any read_fallbacks(_, _) returned recorded {
      catalog.are_enough(result.fallbacks, recorded, catalog.needs_of(result.components))
    }
  }

  claim if succeeds {
    any read_browsers(_, audience, features) returned found {
      identical(found, result.browsers) and audience == question.audience and every feature: Text {
        features.has(feature)
          == catalog.is_in_play(catalog.needs_of(result.components), result.fallbacks, feature)
      }
    }
  }

  // A fallback counts as already loaded just if the question names it.
  claim if succeeds {
    are_marked(result.fallbacks, question.already_loaded else [])
  }

  chosen = read_components(edit tx, question.components)
  needs = catalog.needs_of(chosen)
  all_fallbacks = read_fallbacks(edit tx, question.already_loaded else [])
  relevant = catalog.relevant_fallbacks(needs, all_fallbacks)
  browsers = read_browsers(edit tx, question.audience, catalog.features_in_play(needs, relevant))
  Catalog { components: chosen, fallbacks: relevant, browsers }
}

// A component that isn't recorded is refused, since leaving it out would overstate who is served.
fn read_components(edit tx: Tx, names: [Name]) -> List<Component> {
  wanted: List<Text> = names.map(name => copy name)
  found = tx.all<Component>("select * from {components.rows()} where name = any({wanted})")
  if wanted.find_where(name => not found.any(component => component.name == name)) is some(at) {
    fail error.with_field(
      error.bad_request("isn't a recorded component", code: "unknown_component"),
      "components[{at}]",
    )
  }

  found.sorted_by(component => component.name[..])
}

spec fn are_marked(found: [Fallback], already_loaded: [Name]) -> Bool {
  every fallback in found {
    fallback.is_already_loaded == any name in already_loaded { name == fallback.name }
  }
}

// A name that isn't recorded is refused, or a misspelling would have its fallback shipped again.
fn read_fallbacks(edit tx: Tx, already_loaded: [Name]) -> List<Fallback> {
  claim if succeeds { are_marked(result, already_loaded) }

  var found = tx.all<Fallback>("select * from {fallbacks.rows()} order by name")
  if already_loaded.find_where(name => not found.any(fallback => fallback.name == name))
      is some(at) {
    fail error.with_field(
      error.bad_request("isn't a recorded fallback", code: "unknown_fallback"),
      "already_loaded[{at}]",
    )
  }

  for edit fallback in found {
    fallback.is_already_loaded = already_loaded.any(name => name == fallback.name)
  }

  found
}

data VersionRow is Row { browser: Text, version: Version }
data SupportRow is Row { browser: Text, feature: Text, record: Record }

fn read_browsers(edit tx: Tx, audience: Audience, features: [Text]) -> Map<Text, Browser> {
  names = audience.filter_map(group => catalog.browser_name(group.browser))

  var browsers = Map<Text, Browser>()
  for row in tx.all<VersionRow>("select * from {access.versions()} where browser = any({names})") {
    browsers.get_or_insert(row.browser, Browser {}).versions.add(row.version)
  }

  // A foreign key gives each of these a version, so its browser is in the map.
  for row in tx.all<SupportRow>(
    "select * from {access.support()} where browser = any({names}) and feature = any({features})"
  ) {
    browsers[row.browser].histories.get_or_insert(row.feature, []).push(row.record)
  }

  browsers
}
