// The projects that one resident approves.
import bytes { Bytes }
import ./project { max_projects, ProjectNumber }

// The count asks each ballot about each project in every round, so that's just an array lookup.
pub type Ballot { marks: [Bool; max_projects] = [false; max_projects] }

pub Ballot is Bytes

pub fn Ballot.blank() -> Ballot {
  claim every number: ProjectNumber { not result.approves(number) }

  Ballot {}
}

pub fn Ballot.approves(self, number: ProjectNumber) -> Bool { @marks[number - 1] }

pub fn Ballot.mark(edit self, number: ProjectNumber, is_approved: Bool) {
  claim @approves(number) == is_approved
  claim every other: ProjectNumber {
    other == number or @approves(other) == (old self).approves(other)
  }

  @marks[number - 1] = is_approved
}
