# Notes

## Rules that must always hold
### The count
1. My share starts the same as everyone's, and gets the same top-ups. It never pays for a project that I didn't approve, and never falls below zero.
2. Each round funds the affordable project with the lowest maximum charge per supporter. From the first top-up on, only eligible projects count as affordable: those that have the minimum of supporters, and cost no more than what's left of the real budget. The count goes on until nothing is affordable and, with top-ups on, until no unfunded project is eligible.
3. A funded project is paid for exactly and only once, and we never spend more than the real budget.
4. Shares are topped up only with top-ups on and nothing affordable, by the fewest whole dollars that make an eligible project affordable.
5. Top-ups never cost a project its place: whatever would be funded without them is funded in the same round, at the same charges.

### The results
6. The published outcome is that of the saved budget, projects, choice of top-ups and ballots, and it's final.
7. What the results say about each project is true, whether it won or lost. Wherever they show how many approved it, that's exactly the number of residents whose last confirmed ballot does.

### My ballot
8. Only my last confirmed ballot counts, and once I'm told that it's confirmed, it isn't lost.
9. `CONFIRM` never changes my confirmed ballot unless I have unconfirmed edits on that connection.
10. Nobody can cast my ballot, or see it or my share, without my code. Until the count, nobody else's replies depend on what it approves. After it, `RESULTS` and `ROUND` never state what a project's one or two supporters had left.
11. Once I've tried to sign in with a whole code, even with `LOGIN` mistyped, nothing that I send shows or changes the previous resident's ballot.

### The roll
12. However my name is spaced or dotted, and whatever invisible characters come with it, I can be enrolled only once. I'm never removed or renamed.
13. A new code for my name replaces my code and nobody else's, and keeps my ballot.

### The whole vote
14. Voting never opens past a refused line on that connection without a warning first.
15. The budget, the projects and the choice of top-ups don't change once voting opens. No ballot, resident or code is added or changed once it closes.
16. A vote that an earlier version saved still opens, and no resident, code, ballot or result in it is lost or changed.

## Other rules that a user would notice
### Preparing a vote
- Budgets and costs are whole New Taiwan dollars, from 1 to 1,000,000,000,000. A project may cost more than the budget, and then can't be funded.
- The organizer numbers the projects, from 1 to 100, so that they can match a printed leaflet. To correct one before voting opens, withdraw it and propose it again.
- `TOPUP` takes `OFF`, or a minimum from 1 to 50,000, even one that's above the number of residents. Anything else gets `ERR bad_minimum`, and nothing at all gets `ERR usage`.
- For `ERR check_setup`, a refused line counts whoever was signed in when it was sent. `OPEN` with anything after it counts too, since it isn't the command `OPEN`.
- Voting opens and closes by the organizer's command, and not by a clock.

### Voting
- A resident may approve any number of projects, whatever they cost together.
- If one number in `APPROVE` or `UNAPPROVE` is wrong, none is applied.
- A connection has a draft of its own only from an accepted `APPROVE` or `UNAPPROVE` until its next `CONFIRM` that gets `OK`, its next sign-in or its end. That draft stays as it is, whatever she confirms elsewhere.

### Reading the results
- `RESULTS` gets `ERR not_closed` until voting closes, and then `ERR counting` until the outcome is published.
- What the count leaves of the real budget is reported as unspent.
- With top-ups on, the `Not funded` lines of `RESULTS`, and each `ROUND` from the first top-up on, give a project that wasn't eligible the first reason that applies: nobody approved it, it had too few supporters, or it cost more than was left. In `ROUND`, that's what was left before the round, and the reason has no `Out of reach.` before it.
- A `ROUND` that began with a top-up shows how the projects stood after it.
- `SHARE` totals the top-ups before each round that it lists, and any later ones before her `Not funded` lines. If the vote had a top-up, it ends by saying that top-ups are imaginary, unless she had no share.
- An amount that isn't a whole number of cents is shown to the nearest one, after "about". So shown amounts may not add up to the cent.

### Typed text
- A title may take 300 bytes, a description 3,000, a name 200 and a line 4,096. A name is measured as it's typed, with its spaces, dots and invisible characters.
- A title, a description or a name can't hold control characters, which include a tab, a line break and a mark that changes the direction of text.
- A title can't hold `|`. A new one needs something other than spaces and invisible characters, but one that an earlier version saved stays as it is.
- A name ignores Unicode's other forms of the six dots that README.md lists: `﹒` (U+FE52), U+2024, U+0387, and the dot in a character such as `ŀ` or `⒈`.
- Commands and `OFF` may be in any case. They and numbers may be full-width, and a project's number may begin with `#`. Any other kind of digit, such as `①` or `⁶`, is refused in a number.
- A blank line gets no reply.

### Connections
- A wrong code or token closes the connection, as does a line that's too long, a guest's line that isn't a command, or 30 minutes of silence.
- Spaces don't break a row of 32 hexadecimal digits, so a long list of numbers after a mistyped `APPROVE` closes the connection, as a mistyped sign-in does.
- When the server is full, a newcomer takes the place of someone who has been silent for 5 seconds, who gets `ERR idle`. The organizer keeps her place. So does a resident, from when she signs in or edits her draft until she confirms or sees her share. If nobody can make way, the newcomer gets `ERR busy`.
