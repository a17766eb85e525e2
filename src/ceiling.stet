// Puts a ceiling on how many visitors some more bytes could serve, for the search in branches.stet.
// One that's too high only slows that down. One that's too low would make `serves_most` a lie.
//
// Each need gets a price, such that no fallbacks meet a set of needs for less than their prices.
// The visitors who have that need share its price equally, so no versions can be served for less
// than their visitors' shares. The ceiling is what the bytes would buy, taking the cheapest
// visitors first.
import bitset { BitSet }
import ./coverage { Want }

// A share is far less than a byte, so it's counted in these parts of one, and rounded down.
const parts_of_a_byte: i128 = 1 << 64

data Prospect {
  version: Size,
  visitors: Int,
  least_bytes: Int = 0,  // The prices of its needs.
  share: i128 = 0,       // What each visitor pays toward those.
}

pub type Ceiling {
  prospects: List<Prospect>,  // The smallest share comes first.
  pub readonly work: Int,     // Roughly how many steps it took to make.
}

// `costs` has what each fallback would add to the bytes, or none if it can't be had. Each want
// needs a provider that can. The ceiling is lowest if the commonest wants come first.
pub fn Ceiling.new(wants: [Want], costs: [Int?], visitors: [Int]) -> Ceiling {
  var prospects =
    List.filled_by(visitors.size, at => Prospect { version: Size(at), visitors: visitors[at] })
  var uncounted = copy costs, wanting = BitSet(), work = visitors.size
  for want in wants {
    wanting.add_all(want.versions)
    work += 2 * want.providers.size

    // The price comes off every provider, so that the same bytes are never counted twice.
    price = want.providers.filter_map(at => uncounted[at]).min() else panic("a want has a provider")
    if price == 0 { continue }
    for at in want.providers {
      if edit uncounted[at] is some(bytes) { bytes -= price }
    }

    versions = want.versions.list()
    share = price * parts_of_a_byte / versions.sum(at => visitors[at])
    for at in versions {
      prospects[at].least_bytes += price
      prospects[at].share += share
    }

    work += 2 * versions.size
  }

  prospects.retain(prospect => wanting.has(prospect.version))
  prospects.sort_by(prospect => prospect.share)
  Ceiling { work: work + 20 * prospects.size, prospects }
}

// No fallbacks within these bytes meet the wants of more visitors than this.
pub fn Ceiling.most_visitors(self, bytes: Int) -> Int {
  var visitors = 0, left = bytes * parts_of_a_byte
  for prospect in @prospects {
    if prospect.least_bytes > bytes { continue }

    cost = prospect.share * prospect.visitors
    if cost > left { return visitors + Int(left / prospect.share) }
    visitors += prospect.visitors
    left -= cost
  }

  visitors
}

// The versions whose wants can't be met within these bytes, even one at a time.
pub fn Ceiling.out_of_reach(self, bytes: Int) -> BitSet {
  BitSet.of(
    @prospects.filter(prospect => prospect.least_bytes > bytes).map(prospect => prospect.version)
  )
}
