// An outcome, kept with the papers that it was counted from, so that it can't be published for any
// others.
import ./ballot { Ballot }
import ./count { count, Outcome }
import ./method
import ./project { Dollars, Project }
import ./top_up { Minimum }

// All that the count needs. The ballots have no names on them.
pub data Papers {
  budget: Dollars,
  projects: List<Project>,
  ballots: List<Ballot>,
  minimum: Minimum?,
}

pub type Tally { pub readonly papers: Frozen<Papers>, pub readonly outcome: Frozen<Outcome> }
  claim method.is_true_outcome(
    @papers.budget, @papers.projects, @papers.ballots, @papers.minimum, @outcome,
  )

pub fn Tally.of(papers: Frozen<Papers>) -> Tally {
  claim result.papers == papers

  outcome = count(papers.budget, papers.projects, papers.ballots, papers.minimum)
  Tally { papers, outcome: Frozen.of(outcome) }
}
