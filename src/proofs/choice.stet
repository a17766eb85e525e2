// Why a selection has nothing to spare, once each of its fallbacks has been tried without.
part of choice

spec fn is_stuck_without(problem: Problem, selection: [Bool], at: Int) -> Bool {
  0 <= at < selection.size and any shortfall: Shortfall {
    problem.is_stuck_on(shortfall, selection.with_item_at(at, false))
  }
}

spec fn has_none_to_spare(problem: Problem, selection: [Bool]) -> Bool {
  every at in 0..selection.size {
    if selection[at] { is_stuck_without(problem, selection, at) }
  }
}

proof fn each_is_essential(problem: Problem, selection: [Bool], shipped: [Fallback]) {
  require has_none_to_spare(problem, selection)
  require every fallback in shipped {
    any at, recorded in problem.fallbacks {
      at < selection.size and selection[at] and recorded == fallback
    }
  }

  claim every fallback in shipped {
    is_essential(fallback, shipped, problem.needs, problem.natives)
  }
}
