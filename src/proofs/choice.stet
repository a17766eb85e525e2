// Why a selection has nothing to spare, once each of its fallbacks has been tried without.
part of choice

spec fn is_stuck_without(problem: Problem, selection: [Bool], at: Int) -> Bool {
  0 <= at < selection.size and any shortfall: Shortfall {
    problem.is_stuck_on(shortfall, selection.with_item_at(at, false))
  }
}

spec fn has_none_to_spare(problem: Problem, selection: [Bool]) -> Bool {
  every at in 0..selection.size {
    if selection[at] { is_stuck_without(problem, selection, at) }
  }
}

// Dropping other fallbacks never makes one spare, so each only has to be tried once.
proof fn fewer_stay_stuck(problem: Problem, more: [Bool], fewer: [Bool]) {
  require fewer.size == more.size and every at in 0..fewer.size {
    if fewer[at] { more[at] }
  }

  claim every at in 0..fewer.size {
    if is_stuck_without(problem, more, at) { is_stuck_without(problem, fewer, at) }
  } by {
    prove every shortfall: Shortfall {
      if problem.is_stuck_on(shortfall, more.with_item_at(at, false)) {
        problem.is_stuck_on(shortfall, fewer.with_item_at(at, false))
      }
    }
  }
}

proof fn each_is_essential(problem: Problem, selection: [Bool], shipped: [Fallback]) {
  require has_none_to_spare(problem, selection)
  require every fallback in shipped {
    any at, recorded in problem.fallbacks {
      at < selection.size and selection[at] and recorded == fallback
    }
  }

  claim every fallback in shipped {
    is_essential(fallback, shipped, problem.needs, problem.natives)
  }

  prove every at, fallback in problem.fallbacks {
    every shortfall: Shortfall {
      if at < selection.size and problem.is_stuck_on(shortfall, selection.with_item_at(at, false)) {
        every other in shipped {
          other == fallback or other.is_held_back_by(shortfall.features)
        }
      }
    }
  }
}
