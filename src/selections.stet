// A selection is the fallbacks that a page has at hand: some that are shipped, and all that are
// already loaded. Every search takes from here that those are always selected, and free.
import ./fallback { Fallback }

// For each fallback, whether it's selected.
pub type Selection = List<Bool>

// Selects what's already loaded, and the fallback at each position that `is_shipped`.
pub fn shipping(fallbacks: [Fallback], is_shipped: fn(Int) -> Bool) -> Selection {
  List.filled_by(fallbacks.size, at => fallbacks[at].is_already_loaded or is_shipped(at))
}

pub fn shipping_nothing(fallbacks: [Fallback]) -> Selection { shipping(fallbacks, _ => false) }

pub fn positions_in(selection: Selection) -> List<Size> {
  claim every at: Size { result.has(at) == (at < selection.size and selection[at]) }

  List.filled_by(selection.size, at => Size(at)).filter(at => selection[at])
}

// The bytes that selecting it adds to a shipment.
pub fn price_of(fallback: Fallback) -> Int {
  if fallback.is_already_loaded { 0 } else { fallback.bytes }
}

pub fn bytes_of(fallbacks: [Fallback], selection: Selection) -> Int {
  positions_in(selection).sum(at => price_of(fallbacks[at]))
}

// What a branch of a search has settled about a fallback.
pub type Decision = open | selected | left_out

// Only what might be shipped is open.
pub fn first_decisions(fallbacks: [Fallback]) -> List<Decision> {
  fallbacks.map(fallback => if fallback.is_already_loaded { Decision.selected } else { :open })
}

pub fn selected_by(decisions: [Decision]) -> Selection { decisions.map(it => it == :selected) }

// The positions of the fallbacks that might be shipped.
pub fn to_decide(fallbacks: [Fallback]) -> List<Size> {
  positions_in(fallbacks.map(fallback => not fallback.is_already_loaded))
}

pub fn count_to_decide(fallbacks: [Fallback]) -> Size {
  fallbacks.count(fallback => not fallback.is_already_loaded)
}
