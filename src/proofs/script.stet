// Why following a script can stop at an ending, a missing branch or a step that it has visited.
part of script

spec fn has_visited(
  script: Script,
  catalog: Catalog,
  fault: FaultId,
  taken: Int,
  is_visited: [Bool],
) -> Bool {
  (every earlier in 0..taken {
    script.place(catalog, fault, earlier) is :step(at) and is_visited.get(at) == true
  })
    and every at, visited in is_visited {
      not visited or any earlier in 0..taken {
        script.place(catalog, fault, earlier) is :step(step) and step == at
      }
    }
}

proof fn nothing_new_follows(
  script: Script,
  catalog: Catalog,
  fault: FaultId,
  taken: Int,
  is_visited: [Bool],
  end: Int,
) {
  spec last = script.place(catalog, fault, taken)

  require 0 <= taken <= end, has_visited(script, catalog, fault, taken, is_visited)
  require if last is :step(at) { is_visited.get(at) == true }
  decreases end

  claim every later in taken..=end {
    if last is :step(_) {
      script.place(catalog, fault, later) is :step(at) and is_visited.get(at) == true
    } else {
      script.place(catalog, fault, later) == last
        and script.spent(catalog, fault, later) == script.spent(catalog, fault, taken)
        and script.tried(catalog, fault, later) == script.tried(catalog, fault, taken)
    }
  }

  if end > taken {
    nothing_new_follows(script, catalog, fault, taken, is_visited, end - 1)
    before = script.place(catalog, fault, end - 1)
    if last is :step(_)
        and range_list(0, taken)
            .first_where(earlier => script.place(catalog, fault, earlier) == before)
          is some(earlier) {
      prove script.place(catalog, fault, end) == script.place(catalog, fault, earlier + 1)
    }
  }
}
