// Finds which of a person's clues are at odds, so that they can be shown side by side.
import ./ages { Life }
import ./lifespan { Clue, all_allow, narrow }

// A clue, and the mark that it was read from.
pub data Evidence { mark_id: Int, clue: Clue }

pub fn clues_of(evidence: [Evidence]) -> List<Clue> { evidence.map(piece => piece.clue) }

pub spec fn is_impossible(evidence: [Evidence]) -> Bool {
  every life: Life { not all_allow(evidence.map(piece => piece.clue), life) }
}

// No clue is made up, and none is there more often than it was given.
pub spec fn is_drawn_from(group: [Evidence], evidence: [Evidence]) -> Bool {
  every piece in group {
    evidence.has(piece) and group.count_of(piece) <= evidence.count_of(piece)
  }
}

fn leaves_no_date(evidence: [Evidence]) -> Bool {
  claim if result { is_impossible(evidence) and not evidence.is_empty() }

  // With no clues, any life will do.
  prove all_allow([], Life { birth: 0, death: 0, custom: :last_day })
  narrow(clues_of(evidence)).births.is_empty()
}

// Groups of clues that can't all be true, in each of which every clue plays a part.
pub fn contradictions(evidence: [Evidence]) -> List<List<Evidence>> {
  // Clues that could all be true are never accused.
  claim every group in result { is_impossible(group) }

  // A group has some of the clues that were given, each with its own mark, and no others.
  claim every group in result { not group.is_empty() and is_drawn_from(group, evidence) }

  // Nobody is left without dates and without a reason.
  claim result.is_empty() == not leaves_no_date(evidence)

  var groups = List<List<Evidence>>()
  if not leaves_no_date(evidence) { return groups }

  // Which group is left depends on which clues are dropped first, so each gets to go first.
  for start in 0..evidence.size {
    group = without_bystanders(evidence, evidence[start..] + evidence[..start])
    if not groups.has(group) { groups.push(group) }
  }

  groups
}

fn without_bystanders(evidence: [Evidence], order: [Evidence]) -> List<Evidence> {
  proved require is_impossible(evidence)
  proved require not evidence.is_empty()
  claim is_impossible(result) and not result.is_empty() and is_drawn_from(result, evidence)

  var group: List<Evidence> = evidence
  for suspect in order {
    others = group.filter(piece => piece.mark_id != suspect.mark_id)
    if leaves_no_date(others) { group = others }
  }

  group
}
