// The problems that Fix goes by, which are called faults. They're all of them but a cut word.
import ./findings { Finding, Problem }

// A block's pin may fail while its text or picture works, or the other way round.
pub type Part = pin | text | picture | effect

// Gives none for a cut word, which no space or timing mends.
pub fn part_at_fault(problem: Problem) -> Part? {
  match problem {
    :stuck(_) => :pin
    :unreadable(_) => :text
    :never_seen => :picture
    :unfinished(_) | :already_over | :instant | :plays_unseen => :effect
    :word_cut(_) => none
  }
}

pub fn is_fault(problem: Problem) -> Bool { part_at_fault(problem) is not none }

pub fn faults_among(found: [Finding]) -> List<Finding> {
  claim every finding: Finding {
    result.has(finding) == (found.has(finding) and finding.problem is not :word_cut(_))
  }

  claim every finding in result { finding.problem is not :word_cut(_) }

  found.filter(finding => is_fault(finding.problem))
}
