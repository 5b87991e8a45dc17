# Notes

## Open questions about the spec
None.

## Rules that must always hold
1. My share never pays for a project that I didn't approve.
2. My share starts the same as everyone's, gets the same top-ups as everyone's, and never falls below zero.
3. Each round funds the affordable project with the lowest maximum charge per supporter, and the count goes on until nothing is affordable. From the first top-up on, only eligible projects count as affordable: those that have the minimum of supporters, and cost no more than what's left of the real budget.
4. A funded project is paid for exactly and only once, and we never spend more than the real budget.
5. Only my last confirmed ballot counts, and once I'm told that it's confirmed, it isn't lost.
6. The budget, the projects and the choice of top-ups don't change once voting opens, and no ballot changes once it closes.
7. Nobody can cast my ballot, or see it or my share, without my code. Until the count, nobody else's replies depend on what it approves.
8. However my name is spaced or dotted, and whatever invisible characters come with it, I can be enrolled only once.
9. A new code for my name replaces my code and nobody else's, and keeps my ballot.
10. A vote that an earlier version saved still opens, and no resident, code, ballot or result in it is lost or changed.
11. The published outcome is that of the saved budget, projects, choice of top-ups and ballots, and it's final.
12. What the results say about each project is true, whether it won or lost.
13. I'm never removed from the roll or renamed, and no resident or code is added or changed once voting closes.
14. `CONFIRM` never changes my confirmed ballot unless I have unconfirmed edits on that connection.
15. Shares are topped up only with top-ups on and nothing affordable, by the fewest whole dollars that make an eligible project affordable.
16. With top-ups on, the count never ends while an unfunded project has the minimum of supporters and fits in what's left.
17. Top-ups never cost a project its place: whatever would be funded without them is funded in the same round, at the same charges.
18. The number that's shown as approving my project is exactly the number of residents whose last confirmed ballot approves it.
19. That number never disagrees with what `RESULTS` or a `ROUND` says of my project's supporters.
20. Once I've tried to sign in with a whole code, even with `LOGIN` mistyped, nothing that I send shows or changes the previous resident's ballot.
21. `RESULTS` and `ROUND` never state what a project's one or two supporters had left.
22. Voting never opens past a refused line on that connection without warning me first.

## Other rules that a user would notice
- A share goes to each resident who confirmed a ballot, even a blank one. A resident who didn't vote gets none.
- `PROJECTS` and `PROJECT` say how many voters approved a project only once the outcome is published, and only if somebody voted. So there's no figure, even for the organizer, while `RESULTS` gets `ERR not_closed` or `ERR counting`.
- What the count leaves of the real budget is reported as unspent.
- `TOPUP` takes `OFF`, or a minimum from 1 to 50,000, even one that's above the number of residents. Anything else gets `ERR bad_minimum`, and nothing at all gets `ERR usage`.
- With top-ups on, the `Not funded` lines of `RESULTS`, and each `ROUND` from the first top-up on, give a project that wasn't eligible the first reason that applies: nobody approved it, it had too few supporters, or it cost more than was left. In `ROUND`, that's what was left before the round, and the reason has no `Out of reach.` before it.
- A `ROUND` that began with a top-up shows how the projects stood after it.
- `SHARE` totals the top-ups before each round that it lists, and any later ones before her `Not funded` lines. If the vote had a top-up, it ends by saying that top-ups are imaginary, unless she had no share.
- A tie goes to the project with the lower number.
- The organizer enrolls residents, and opens and closes the vote.
- Budgets and costs are whole New Taiwan dollars, from 1 to 1,000,000,000,000. A project may cost more than the budget, and then can't be funded.
- The organizer numbers the projects, from 1 to 100, so that they can match a printed leaflet. To correct one before voting opens, withdraw it and propose it again.
- A title may take 300 bytes, a description 3,000, a name 200 and a line 4,096. Text can't hold control characters, and a title can't hold `|`.
- A new title needs something other than spaces and invisible characters. One that an earlier version saved stays as it is.
- Voting opens only with a budget and at least one project. It opens and closes by the organizer's command and not by a clock, and can't be reopened.
- For `ERR check_setup`, a refused line counts whoever was signed in when it was sent. `OPEN` with anything after it counts too, since it isn't the command `OPEN`.
- Residents can be enrolled, and codes replaced, until voting closes. A new code shuts out the old one at once, and keeps the resident's ballot. `QUIT` still works on a connection that used the old one, and warns if it has a draft of its own, whatever her confirmed ballot is.
- Those limits apply to a name as it's typed. So its spaces, dots and invisible characters count toward its 200 bytes, and a tab, a line break or a mark that changes the direction of text is refused inside it as a control character.
- In a name, Unicode's other forms of the six dots are ignored too: `﹒` (U+FE52), U+2024, U+0387, and the dot in a character such as `ŀ` or `⒈`.
- A resident may approve any number of projects, whatever they cost together. A confirmed ballot can be replaced but not taken back.
- A connection has a draft of its own only from an accepted `APPROVE` or `UNAPPROVE` until its next `CONFIRM` that gets `OK`, its next sign-in or its end. That draft stays as it is, whatever she confirms elsewhere. At any other time, the draft is her confirmed ballot as it stands, or blank if she has none.
- If one number in `APPROVE` or `UNAPPROVE` is wrong, none is applied.
- An amount that isn't a whole number of cents is shown to the nearest one, after "about". So shown amounts may not add up to the cent.
- Commands, codes and `OFF` may be in any case. They and numbers may be full-width, and a project's number may begin with `#`. Any other kind of digit, such as `①` or `⁶`, is refused in a number. A blank line gets no reply.
- A wrong code or token closes the connection, as does a line that's too long, or 30 minutes of silence. So does a line that isn't a command, if it's a guest's or holds 32 hexadecimal digits in a row. Spaces don't break a row, so a long list of numbers after a mistyped `APPROVE` counts too.
- When the server is full, a newcomer takes the place of someone who has been silent for 5 seconds, who gets `ERR idle`. The organizer keeps her place. So does a resident, from when she signs in or edits her draft until she confirms or sees her share. If nobody can make way, the newcomer gets `ERR busy`.
