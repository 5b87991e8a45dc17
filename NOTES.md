# Notes

## Open questions about the spec
- **Who gets a share?** The spec says both "each voter" and "everyone". Here it's each resident who confirmed a ballot, even a blank one. A resident who didn't vote gets none, so a low turnout doesn't lock the budget away.
- **What happens to the money that's left?** The method of equal shares often leaves some, and cities usually spend it by a second rule. The spec names none, so it's reported as unspent.
- **Who wins a tie?** The spec doesn't say. Here it's the project with the lower number, which everyone can see before they vote.
- **Who is a resident, and who opens and closes the vote?** The spec doesn't say. Here an organizer does that, and enrolls each resident, who gets a secret code.

## Rules that must always hold
1. My share never pays for a project that I didn't approve.
2. My share starts the same as everyone's, and never falls below zero.
3. Each round funds the affordable project with the lowest maximum charge per supporter, and the count goes on until nothing is affordable.
4. A funded project is paid for exactly and only once, and we never spend more than the budget.
5. Only my last confirmed ballot counts, and once I'm told that it's confirmed, it isn't lost.
6. The budget and the projects don't change once voting opens, and no ballot changes once it closes.
7. Nobody can cast my ballot, or see it or my share, without my code.
