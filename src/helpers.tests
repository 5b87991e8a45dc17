// Short ways to write a test's inputs.
import ./ballot { Ballot }
import ./project { ProjectNumber }

pub fn approving(numbers: [ProjectNumber]) -> Ballot {
  var ballot = Ballot.blank()
  for number in numbers { ballot.mark(number, true) }
  ballot
}
