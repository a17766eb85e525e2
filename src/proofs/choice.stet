// Why a selection has nothing to spare, once each of its fallbacks has been tried without.
part of choice

spec fn is_stuck_without(problem: Problem, selection: [Bool], at: Int) -> Bool {
  0 <= at < selection.size and any shortfall: Shortfall {
    problem.is_stuck_on(shortfall, selection.with_item_at(at, false))
  }
}

// Whether it has every fallback that's already loaded, and needs each of its others.
spec fn has_none_to_spare(problem: Problem, selection: [Bool]) -> Bool {
  selection.size == problem.fallbacks.size and every at in 0..selection.size {
    if problem.fallbacks[at].is_already_loaded {
      selection[at]
    } else if selection[at] {
      is_stuck_without(problem, selection, at)
    }
  }
}

proof fn each_is_essential(problem: Problem, selection: [Bool], shipped: [Fallback]) {
  require has_none_to_spare(problem, selection)
  require every fallback in shipped {
    any at, recorded in problem.fallbacks {
      at < selection.size and selection[at] and recorded == fallback
    }
  }

  claim every fallback in shipped {
    fallback.is_already_loaded or is_essential(fallback, shipped, problem.needs, problem.natives)
  }
}

// Whether the whole selection has none of the family's fallbacks but those that it chose.
spec fn follows(selection: [Bool], family: Family, chosen: [Bool]) -> Bool {
  every member, at in family.positions {
    member < chosen.size and (chosen[member] or (at < selection.size and not selection[at]))
  }
}

// No fallback from outside can help with the part of a shortfall that the family calls for.
proof fn spares_none_of_the_family(
  problem: Problem,
  selection: [Bool],
  family: Family,
  chosen: [Bool],
) {
  require family.stands_alone(problem.needs, problem.fallbacks)
  require follows(selection, family, chosen)
  require has_none_to_spare(
    Problem { needs: family.needs, natives: problem.natives, fallbacks: family.fallbacks },
    chosen,
  )
  claim every at in 0..selection.size {
    if selection[at] and family.has(at) and not problem.fallbacks[at].is_already_loaded {
      is_stuck_without(problem, selection, at)
    }
  }

  family_problem = Problem {
    needs: family.needs,
    natives: problem.natives,
    fallbacks: family.fallbacks,
  }

  prove every member, at in family.positions {
    every shortfall: Shortfall {
      if at < selection.size
          and family_problem.is_stuck_on(shortfall, chosen.with_item_at(member, false)) {
        is_stuck_without(problem, selection, at)
      }
    }
  } by {
    shortfall_carries_over(problem, selection, family, chosen, member, shortfall)
  }
}

proof fn shortfall_carries_over(
  problem: Problem,
  selection: [Bool],
  family: Family,
  chosen: [Bool],
  member: Int,
  shortfall: Shortfall,
) {
  require family.stands_alone(problem.needs, problem.fallbacks)
  require follows(selection, family, chosen) and 0 <= member < family.positions.size

  spec at = family.positions[member]
  spec family_problem = Problem {
    needs: family.needs,
    natives: problem.natives,
    fallbacks: family.fallbacks,
  }

  claim if at < selection.size
      and family_problem.is_stuck_on(shortfall, chosen.with_item_at(member, false)) {
    is_stuck_without(problem, selection, at)
  }

  if at < selection.size
      and family_problem.is_stuck_on(shortfall, chosen.with_item_at(member, false)) {
    narrowed = Shortfall {
      features: shortfall.features.filter(
        feature => catalog.is_wanted(family.needs, family.fallbacks, feature)
      ),
    }

    prove narrowed.affects(problem.needs, problem.natives)
    prove problem.is_stuck_on(narrowed, selection.with_item_at(at, false))
  }
}
