// Why the planner needn't count a branch's way through the opening. Its suspects say how far it is.
part of opening

// How many of the opening's first actions can't help these suspects.
pub spec fn actions_behind(catalog: Catalog, opening: [Size], suspects: FaultSet) -> Int {
  opaque

  claim 0 <= result <= opening.size
  claim every at in 0..result { not catalog.action_helps(opening[at], suspects) }
  claim result == opening.size or catalog.action_helps(opening[result], suspects)

  opening.find_where(action => catalog.action_helps(action, suspects)) else opening.size
}

// No answer takes a branch back, and an opening action is behind those who have taken it.
pub proof fn answer_moves_on(
  catalog: Catalog,
  opening: [Size],
  suspects: FaultSet,
  action: Size,
  answer: Int,
) {
  spec done = actions_behind(catalog, opening, suspects)
  spec remaining = catalog.actions[action].going_on(answer, suspects)

  require action < catalog.actions.size, done == opening.size or opening[done] == action

  claim actions_behind(catalog, opening, remaining) >= min(done + 1, opening.size)

  // Those who are left all answer this action alike, and earlier ones can't help fewer suspects.
  prove not catalog.action_helps(action, remaining)
  prove every at in 0..done { not catalog.action_helps(opening[at], remaining) }
}
