// Why the planner needn't count a branch's way through the opening. Its suspects say how far it is.
part of opening

// How many of the opening's first steps can't help these suspects.
pub spec fn steps_behind(catalog: Catalog, opening: [Size], suspects: FaultSet) -> Int {
  opaque

  claim 0 <= result <= opening.size
  claim every at in 0..result { not catalog.step_helps(opening[at], suspects) }
  claim result == opening.size or catalog.step_helps(opening[result], suspects)

  opening.find_where(action => catalog.step_helps(action, suspects)) else opening.size
}

// No answer takes a branch back, and an opening step is behind those who have taken it.
pub proof fn answer_moves_on(
  catalog: Catalog,
  opening: [Size],
  suspects: FaultSet,
  action: Size,
  answer: Int,
) {
  spec done = steps_behind(catalog, opening, suspects)
  spec remaining = catalog.actions[action].going_on(answer, suspects)

  require action < catalog.actions.size, done == opening.size or opening[done] == action

  claim steps_behind(catalog, opening, remaining) >= min(done + 1, opening.size)

  // Those who are left all answer this step alike, and earlier steps can't help fewer suspects.
  prove not catalog.step_helps(action, remaining)
  prove every at in 0..done { not catalog.step_helps(opening[at], remaining) }
}
