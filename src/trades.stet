// Looks for a better plan when branch and bound has stopped short. That goes depth first, so it may
// never get back to its earliest decisions. This wanders instead: it keeps taking on a version, and
// giving up whichever fallbacks cost the fewest visitors. It can't tell when it has found the best.
part of triage

// These were tuned on libraries like those in test/libraries.py.
const trades_for_each_order = 150
const most_candidates = 10

// To get away from a plan that no one step improves, a step may lose up to this share of visitors.
const slack_for_a_trade = 0.3
const slack_for_an_order = 0.05

// Returns a plan that serves more visitors than `to_beat`, if it finds one.
fn trade_up(rationing: Rationing, to_beat: Selection, serving_all: Selection) -> Plan? {
  if rationing.natives.is_empty() { return none }

  var coverage = rationing.coverage()
  before = rationing.plan_of(to_beat, edit coverage)
  var trader = Trader { rationing, coverage, best: before }

  // Old versions may take several bundles at once, which is easiest to find by starting from all.
  first_limit = rationing.work_limit
  trader.wander(serving_all, until: first_limit)

  // The count of work carries on, so the second walk gets half as much as the first. It starts from
  // a selection that's already good. More work can serve more on the densest catalogs, but holds
  // their reports up for seconds, and the owner would rather have them in time.
  trader.wander(to_beat, until: first_limit + first_limit / 2)
  if trader.best.visitors > before.visitors { trader.best } else { none }
}

type Trader {
  rationing: Rationing,
  coverage: Coverage,
  best: Plan,
  rng: random.Rng = random.new(1),  // The seed is fixed, so a request always gets the same answer.
  work: Int = 0,                    // Apart from the coverage's.
}

fn Trader.accepts(edit self, visitors: Int, before: Int, slack: F64) -> Bool {
  F64(visitors) >= F64(before) * (1.0 - slack * @rng.float())
}

// Trades are quick because each version has one fixed load. That's what it keeps if it drops each
// fallback that it can do without, in some order. So moving a bundle to the end of the order puts
// it to use, and moving it to the front brings its shims back.
fn Trader.wander(edit self, start: Selection, until: Int) {
  prices = @rationing.fallbacks.map(selections.price_of)
  var order = positions_in(prices.map(price => price > 0))
  order.sort_by(at => (start[at], -prices[at]))

  var held = @rationing.plan_of(start, edit @coverage), held_order = copy order
  var in_use: Selection? = none
  while @loads_for(order, prices, until) is some(loads) {
    selection = @trade(loads, held.unserved.complement(@rationing.visitors.size).list())
    plan = @rationing.plan_of(selection, edit @coverage)
    if plan.is_better_than(@best) { @best = plan }
    if in_use is none or @accepts(plan.visitors, held.visitors, slack_for_an_order) {
      held = plan
      held_order = order
      in_use = loads.users.map(versions => not versions.is_empty())
    }

    // The place of a fallback that provides a lot matters most.
    order = held_order
    weights = order.map(at => F64(@rationing.fallbacks[at].provides.size.pow(2)))
    moved = order.remove(@rng.weighted(weights) else return)
    if in_use is some(used) and used[moved] { order.insert(0, moved) } else { order.push(moved) }
  }
}

// A fallback whose price is 0 is always selected, and isn't in any load.
data Loads {
  of_version: List<List<Size>>,
  users: List<List<Size>>,  // For each fallback, the versions that load it.
  prices: List<Int>,
  visitors: List<Int>,
}

// Returns none if the work runs out. On the largest catalogs, even the first order may be too much.
fn Trader.loads_for(edit self, order: [Size], prices: [Int], until: Int) -> Loads? {
  dropped = try @coverage.dropped_by(order, work_limit: until - @work)
  var of_version = List.filled(@rationing.visitors.size, List<Size>())
  var users = List.filled(prices.size, List<Size>())
  for at in order {
    users[at] = dropped[at].complement(@rationing.visitors.size).list()
    for version in users[at] { of_version[version].push(at) }
    @work += 20 + 4 * users[at].size
  }

  Loads { of_version, users, prices, visitors: @rationing.visitors }
}

// Starts with the loads of the versions in `served`, and returns the best selection that it meets.
fn Trader.trade(edit self, loads: Loads, served: [Size]) -> Selection {
  var cart = Cart(loads)
  affordable = positions_in(cart.lacking.map(bytes => bytes <= @rationing.max_bytes))
  for version in served { cart.take_on(version, loads) }
  cart.shed(@rationing.max_bytes, kept: [], loads)
  @work += cart.work

  var best = copy cart
  for _ in 0..trades_for_each_order {
    // The more candidates there are, the smaller the step is likely to be.
    count = 1 + @rng.below(most_candidates)
    unserved = affordable.filter(version => cart.lacking[version] > 0)
    if unserved.is_empty() { break }
    candidates = List.filled_by(count, _ => unserved[@rng.below(unserved.size)])
    version = candidates.min_by(at => cart.lacking[at]) else panic("there's a candidate")

    var next = Cart { ..cart, work: 2 * loads.visitors.size + loads.prices.size }
    next.take_on(version, loads)
    next.shed(@rationing.max_bytes, kept: loads.of_version[version], loads)
    @work += next.work
    if next.visitors > best.visitors { best = next }
    if @accepts(next.visitors, cart.visitors, slack_for_a_trade) { cart = next }
  }

  best.selection
}

// A selection, with running totals of whom it serves if each version keeps to its load.
type Cart {
  selection: Selection,
  lacking: List<Int>,   // For each version, the bytes of its load that aren't selected.
  at_stake: List<Int>,  // For each fallback, the served visitors who load it.
  visitors: Int = 0,    // Those who are served, and have something to load.
  bytes: Int = 0,
  work: Int = 0,
}

fn Cart.new(loads: Loads) -> Cart {
  Cart {
    selection: loads.prices.map(price => price == 0),
    lacking: loads.of_version.map(load => load.sum(at => loads.prices[at])),
    at_stake: List.filled(loads.prices.size, 0),
  }
}

fn Cart.take_on(edit self, version: Size, loads: Loads) {
  for at in loads.of_version[version] {
    if not @selection[at] { @toggle(at, loads) }
  }
}

// Gives up the fallbacks with the fewest visitors for their size, until the rest fit.
fn Cart.shed(edit self, max_bytes: Int, kept: [Size], loads: Loads) {
  var may_go = List.filled_by(@selection.size, at => @selection[at] and loads.prices[at] > 0)
  for at in kept { may_go[at] = false }

  var candidates = positions_in(may_go)
  while @bytes > max_bytes {
    next = candidates.find_min_by(at => F64(@at_stake[at]) / F64(loads.prices[at]))
      else panic("what's kept fits")
    @work += 2 * candidates.size
    @toggle(candidates.swap_remove(next), loads)
  }
}

fn Cart.toggle(edit self, at: Size, loads: Loads) {
  @selection[at] = not @selection[at]
  sign = if @selection[at] { 1 } else { -1 }
  added = sign * loads.prices[at]
  @bytes += added
  @work += loads.users[at].size
  for version in loads.users[at] {
    was_served = @lacking[version] == 0
    @lacking[version] -= added
    if was_served or @lacking[version] == 0 {
      gained = sign * loads.visitors[version]
      @visitors += gained
      for other in loads.of_version[version] { @at_stake[other] += gained }
      @work += loads.of_version[version].size
    }
  }
}
