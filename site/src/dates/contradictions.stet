// Finds which of a person's clues are at odds, so that they can be shown side by side.
import ./ages { Life }
import ./lifespan { Clue, all_allow, narrow }

// A clue, and the mark that it was read from.
pub data Evidence { mark_id: Int, clue: Clue }

pub fn clues_of(evidence: [Evidence]) -> List<Clue> { evidence.map(piece => piece.clue) }

spec fn is_impossible(evidence: [Evidence]) -> Bool {
  every life: Life { not all_allow(evidence.map(piece => piece.clue), life) }
}

fn leaves_no_date(evidence: [Evidence]) -> Bool {
  claim if result { is_impossible(evidence) }

  narrow(clues_of(evidence)).births.is_empty()
}

// Groups of clues that can't all be true, in each of which every clue plays a part.
pub fn contradictions(evidence: [Evidence]) -> List<List<Evidence>> {
  // Clues that could all be true are never accused.
  claim every group in result { is_impossible(group) }

  // Nobody is left without dates and without a reason.
  claim if not evidence.is_empty() { result.is_empty() == not leaves_no_date(evidence) }

  var groups = List<List<Evidence>>()
  if not leaves_no_date(evidence) { return groups }

  // Which group is left depends on which clues are dropped first, so each gets to go first.
  for start in 0..evidence.size {
    group = without_bystanders(evidence, evidence[start..] + evidence[..start])
    if not groups.has(group) { groups.push(group) }
  }

  groups
}

fn without_bystanders(evidence: [Evidence], order: [Evidence]) -> List<Evidence> {
  proved require is_impossible(evidence)
  claim is_impossible(result)

  var group: List<Evidence> = evidence
  for suspect in order {
    others = group.filter(piece => piece.mark_id != suspect.mark_id)
    if leaves_no_date(others) { group = others }
  }

  group
}
