// How the meaning of a file grows, a line at a time.
part of catalog_format

// What a reader knows of a check's answers so far.
pub proof fn one_more_answer(answers: [Pair], added: Pair) {
  spec (before, after) = (used(answers), used(answers + [added]))
  spec is_used = added.after.size > 0
  claim after.size == before.size + Int(is_used)
  claim labels_of(after) == labels_of(before) + if is_used { [added.before] } else { [] }
  claim labels_of(unused(answers + [added]))
    == labels_of(unused(answers)) + if is_used { [] } else { [added.before] }
  claim starred(after)
    == if starred(before) is none and added.after == "*" {
      some(before.size)
    } else {
      starred(before)
    }

  prove after == before + if is_used { [added] } else { [] }
  unfold starred(before)
  unfold starred(after)
}

pub proof fn one_more_naming(answers: [Pair], added: Pair, name: [u8]) {
  spec (before, after) = (used(answers), used(answers + [added]))
  spec is_named = added.after.size > 0 and added.after != "*" and names_in(added.after).has(name)
  claim naming(after, name)
    == if naming(before, name) is none and is_named {
      some(before.size)
    } else {
      naming(before, name)
    }

  prove after == before + if added.after.size > 0 { [added] } else { [] }
  unfold naming(before, name)
  unfold naming(after, name)
}

pub spec fn has_distinct_names(faults: [Fault]) -> Bool {
  every j in 0..faults.size {
    every i in 0..j { faults[i].name != faults[j].name }
  }
}

pub proof fn trimming_keeps_lines(text: [u8]) {
  require not text.has('\n')
  claim not text.trim().has('\n')
}
