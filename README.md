# Neighborhood Budget Ballot

A TCP server where residents browse costed projects and confirm ballots, which are then counted by the method of equal shares.
