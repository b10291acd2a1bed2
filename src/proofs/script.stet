// Why following a script can stop at an ending, a missing branch or a step that it has visited.
part of script

spec fn has_visited(
  script: Script,
  catalog: Catalog,
  fault: FaultId,
  asked: Int,
  is_visited: [Bool],
) -> Bool {
  (every earlier in 0..asked {
    script.place(catalog, fault, earlier) is :step(at) and is_visited.get(at) == true
  })
    and every at, visited in is_visited {
      not visited or any earlier in 0..asked {
        script.place(catalog, fault, earlier) is :step(step) and step == at
      }
    }
}

proof fn nothing_new_follows(
  script: Script,
  catalog: Catalog,
  fault: FaultId,
  asked: Int,
  is_visited: [Bool],
  end: Int,
) {
  spec last = script.place(catalog, fault, asked)

  require 0 <= asked <= end, has_visited(script, catalog, fault, asked, is_visited)
  require if last is :step(at) { is_visited.get(at) == true }
  decreases end

  claim every later in asked..=end {
    if last is :step(_) {
      script.place(catalog, fault, later) is :step(at) and is_visited.get(at) == true
    } else {
      script.place(catalog, fault, later) == last
        and script.spent(catalog, fault, later) == script.spent(catalog, fault, asked)
        and script.tried(catalog, fault, later) == script.tried(catalog, fault, asked)
    }
  }

  if end > asked {
    nothing_new_follows(script, catalog, fault, asked, is_visited, end - 1)
    before = script.place(catalog, fault, end - 1)
    if last is :step(_)
        and range_list(0, asked)
            .first_where(earlier => script.place(catalog, fault, earlier) == before)
          is some(earlier) {
      prove script.place(catalog, fault, end) == script.place(catalog, fault, earlier + 1)
    }
  }
}
