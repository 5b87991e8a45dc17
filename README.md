# Neighborhood Budget Ballot

This program lets a neighborhood decide how to spend a public budget. An organizer lists the projects and their costs, and gives each resident a secret code. Residents connect to the server from a terminal, approve the projects that they like, and confirm their ballots.

The ballots are counted by the method of equal shares, so that a majority can't spend the whole budget by itself. Each resident who confirms a ballot, even a blank one, is a voter, and the budget is divided equally among the voters as imaginary shares. A project is paid for only from the shares of its supporters, who are the voters that approved it. They split its cost equally, except that one who can't afford her part gives what she has left, and the others make up the difference. Each round of the count funds the affordable project with the lowest maximum charge per supporter, in exact fractions.

Afterward, anyone can read why each project won or lost, and each voter can see where her own share went.

## Running a vote
This example holds a whole vote, with four projects and three residents.

### Start the server
Build the server, make a secret token for the organizer, and start it. Keep the token that's printed.

    stet build
    export ORGANIZER_TOKEN=$(python3 -c 'import secrets; print(secrets.token_hex(16))')
    echo $ORGANIZER_TOKEN
    tmp/main --listen 127.0.0.1:7000 --data data

The vote is saved in the folder `data`. A folder holds one vote, so use a new one for the next.

### Connect
In another terminal, connect with any client that sends lines, such as netcat or telnet.

    nc 127.0.0.1 7000

The server greets you, and `HELP` lists its commands. Below, you type what follows each `>`, and the other lines are the server's replies. Your token and codes take the place of the words in angle brackets.

### Prepare the vote
The organizer signs in, sets the budget in New Taiwan dollars, and proposes each project with a number, a cost and a title. A description may follow a `|`.

    > ORGANIZER <token>
    OK You're signed in as the organizer.
    > BUDGET 300000
    OK The budget is NT$300,000.
    > PROPOSE 1 60000 榕樹下的長椅 | Benches under the banyan
    OK Added #1 榕樹下的長椅, NT$60,000.
    > PROPOSE 2 80000 Alley lights
    OK Added #2 Alley lights, NT$80,000.
    > PROPOSE 3 140000 Rooftop garden
    OK Added #3 Rooftop garden, NT$140,000.
    > PROPOSE 4 90000 Mural
    OK Added #4 Mural, NT$90,000.

She enrolls each resident, and passes on the code. Until voting closes, she can enroll more, and `REISSUE` replaces a code that's lost.

    > ENROLL 林美玲
    OK Enrolled 林美玲. Pass on this code, which won't be shown again.
      <first code>
    > ENROLL 陳志明
    OK Enrolled 陳志明. Pass on this code, which won't be shown again.
      <second code>
    > ENROLL 王小華
    OK Enrolled 王小華. Pass on this code, which won't be shown again.
      <third code>

She checks the projects, opens the vote and leaves.

    > PROJECTS
    OK 4 projects.
      #1 榕樹下的長椅, NT$60,000
      #2 Alley lights, NT$80,000
      #3 Rooftop garden, NT$140,000
      #4 Mural, NT$90,000
    > OPEN
    OK Voting is open.
    > QUIT
    OK Goodbye.

### Vote
`QUIT` ends a connection, so connect again after each one. The first resident signs in, reads about a project, drafts her ballot and confirms it. She can come back and replace it while voting is open.

    > LOGIN <first code>
    OK Hello, 林美玲.
    > PROJECT 1
    OK #1 榕樹下的長椅, NT$60,000
      Benches under the banyan
    > APPROVE 1 3
    OK This draft won't count until you CONFIRM it.
      #1 榕樹下的長椅, NT$60,000
      #3 Rooftop garden, NT$140,000
    > CONFIRM
    OK Confirmed. This ballot counts, unless you confirm another.
      #1 榕樹下的長椅, NT$60,000
      #3 Rooftop garden, NT$140,000
    > QUIT
    OK Goodbye.

The other two vote in the same way.

    > LOGIN <second code>
    OK Hello, 陳志明.
    > APPROVE 3
    OK This draft won't count until you CONFIRM it.
      #3 Rooftop garden, NT$140,000
    > CONFIRM
    OK Confirmed. This ballot counts, unless you confirm another.
      #3 Rooftop garden, NT$140,000
    > QUIT
    OK Goodbye.

    > LOGIN <third code>
    OK Hello, 王小華.
    > APPROVE 2 4
    OK This draft won't count until you CONFIRM it.
      #2 Alley lights, NT$80,000
      #4 Mural, NT$90,000
    > CONFIRM
    OK Confirmed. This ballot counts, unless you confirm another.
      #2 Alley lights, NT$80,000
      #4 Mural, NT$90,000
    > QUIT
    OK Goodbye.

### Close the vote
The organizer signs in again and closes the vote, which starts the count.

    > ORGANIZER <token>
    OK You're signed in as the organizer.
    > CLOSE
    OK Voting has closed, and the count has begun.
    > QUIT
    OK Goodbye.

### Read the results
Anyone can now read the results and each round, without signing in. `PROJECTS` and `PROJECT` also say how many voters approved each project.

    > RESULTS
    OK The vote funded 3 of 4 projects, with NT$280,000 of NT$300,000.
      3 residents voted, so each share was NT$100,000.
      Round 1: #1 榕樹下的長椅, NT$60,000, at up to NT$60,000 a supporter.
      Round 2: #2 Alley lights, NT$80,000, at up to NT$80,000 a supporter.
      Round 3: #3 Rooftop garden, NT$140,000, at up to NT$100,000 a supporter.
      Not funded: #4 Mural, NT$90,000. Its 1 supporter had too little left.
      Unspent: NT$20,000.
      ROUND explains a round, and SHARE shows where your own share went.
    > ROUND 3
    OK Round 3 funded #3 Rooftop garden, NT$140,000.
      Its maximum charge, NT$100,000, was the lowest of any affordable project.
      1 supporter paid that much.
      1 supporter had less, and paid whatever was left.
      #4 Mural, NT$90,000: Out of reach. Its 1 supporter had too little left.
    > PROJECTS
    OK 4 projects.
      #1 榕樹下的長椅, NT$60,000. Approved by 1 of 3 voters.
      #2 Alley lights, NT$80,000. Approved by 1 of 3 voters.
      #3 Rooftop garden, NT$140,000. Approved by 2 of 3 voters.
      #4 Mural, NT$90,000. Approved by 1 of 3 voters.

A resident signs in to see where her own share went.

    > LOGIN <first code>
    OK Hello, 林美玲.
    > SHARE
    OK Your share was NT$100,000.
      Round 1: #1 榕樹下的長椅, NT$60,000. You paid NT$60,000, which left NT$40,000.
      Round 3: #3 Rooftop garden, NT$140,000. You paid NT$40,000, which left NT$0.
      Unspent: NT$0.
    > QUIT
    OK Goodbye.

## Before you hold a real vote
### The server
**The server speaks plain TCP,** which doesn't hide the codes. Put a TLS or SSH tunnel in front of it before you open it to a network.

**Limit each client's connections in the tunnel.** The server sees only the tunnel's address, and doesn't limit one person's connections. So a client who keeps sending, or signs in many times with one code, could hold every place. The number of places depends on `ulimit -Hn`, and is about 450 if that's 1,024. When they're all taken, quiet guests and residents who have finished make way for newcomers.

**Use a long token,** like the one above. A short one is accepted, and can be guessed.

**Leave the data folder alone until the vote is counted.** Moving or editing the folder of an unfinished vote can lose ballots, even confirmed ones.

**There's room for 100 projects and 50,000 residents.** A vote of that size takes from 5 to 30 seconds to count, and about 200 MB of memory with ordinary names. Top-ups can add rounds, and it's still counted within a minute. The worst case that's known, 50,000 names filled with U+FDFA, took about 520 MB of memory and 460 MB of disk.

### What can't be undone
**Read `PROJECTS` before you open the vote,** since opening is for good. A line can be accepted and still not be what you meant: `PROPOSE 4 9 萬 壁畫` costs NT$9. If any line other than `OPEN` has been refused on your connection, the next `OPEN` there that would have worked changes nothing, and gets the warning `ERR check_setup`. The one after that opens the vote, unless another line was refused in between.

**A code can't be replaced after the closing.** From then on, a resident who loses hers can't see her ballot or her share, and whoever finds it can.

**A published outcome is never counted again,** even by a later version.

### Who can learn about a ballot
**The organizer is trusted,** and so is whoever can read the data folder. She sees each code and can replace it until voting closes. A reissued code shows the resident's ballot, and can replace it while voting is open.

**Always `QUIT` a shared terminal.** Until you do, whoever types there can see and replace your ballot. As a safeguard, a line that gets `ERR unknown` closes the connection if it holds 32 hexadecimal digits in a row, read as `LOGIN` reads a code, whether or not they're anyone's code. Any other typo keeps the sign-in and the draft. That includes a mistyped `LOGIN` with a digit missing, and a code after another command. So wait to be greeted by your own name before you vote.

**Turnout is public while voting is open,** since `STATUS` counts the ballots. How many voters approved each project is hidden from everyone until the count is published. From then on it's public, so a tiny vote's results can reveal ballots.

**The results can hint at a ballot, even in a large vote.** Where a project was out of reach, `RESULTS` and `ROUND` give what its supporters had left only if there were three or more. One or two just had `too little left`, even in a vote that an earlier version counted. But charges, top-ups and the totals of three or more are still shown, and a reader may work out from them what someone paid for.

## Top-ups
The count often stops with much of the budget unspent, since the supporters of each losing project have too little between them. Before `OPEN`, the organizer can send `TOPUP minimum` to have it go on from there. `TOPUP OFF` is the default, and `STATUS` shows the choice.

1. An unfunded project is eligible while it has at least the minimum of supporters, and costs no more than what's left of the real budget. From here on, only eligible projects can be funded, and the count ends when there are none.
2. If none of them is affordable, every share gets the fewest whole dollars that make one affordable. A blank ballot's share gets them too.
3. One round is held as usual, and the count goes back to step 1.

The added dollars are imaginary. They only decide which project comes next, and the neighborhood never spends more than its budget.

To try them, stop the server with Ctrl-C, start it again with a new folder after `--data`, and connect. This vote all takes place on one connection. Without top-ups, the playground would lose and NT$190,000 would go unspent.

    > ORGANIZER <token>
    OK You're signed in as the organizer.
    > BUDGET 300000
    OK The budget is NT$300,000.
    > PROPOSE 1 110000 Mural
    OK Added #1 Mural, NT$110,000.
    > PROPOSE 2 180000 Playground
    OK Added #2 Playground, NT$180,000.
    > TOPUP 1
    OK Top-ups are on, for projects with at least 1 supporter.
    > ENROLL 林美玲
    OK Enrolled 林美玲. Pass on this code, which won't be shown again.
      <first code>
    > ENROLL 陳志明
    OK Enrolled 陳志明. Pass on this code, which won't be shown again.
      <second code>
    > OPEN
    OK Voting is open.

    > LOGIN <first code>
    OK Hello, 林美玲.
    > APPROVE 1
    OK This draft won't count until you CONFIRM it.
      #1 Mural, NT$110,000
    > CONFIRM
    OK Confirmed. This ballot counts, unless you confirm another.
      #1 Mural, NT$110,000

    > LOGIN <second code>
    OK Hello, 陳志明.
    > APPROVE 2
    OK This draft won't count until you CONFIRM it.
      #2 Playground, NT$180,000
    > CONFIRM
    OK Confirmed. This ballot counts, unless you confirm another.
      #2 Playground, NT$180,000

    > ORGANIZER <token>
    OK You're signed in as the organizer.
    > CLOSE
    OK Voting has closed, and the count has begun.
    > RESULTS
    OK The vote funded 2 of 2 projects, with NT$290,000 of NT$300,000.
      2 residents voted, so each share was NT$150,000.
      Round 1: #1 Mural, NT$110,000, at up to NT$110,000 a supporter.
      Top-up: NT$30,000 for every share.
      Round 2: #2 Playground, NT$180,000, at up to NT$180,000 a supporter.
      Unspent: NT$10,000.
      ROUND explains a round, and SHARE shows where your own share went.

    > LOGIN <second code>
    OK Hello, 陳志明.
    > SHARE
    OK Your share was NT$150,000.
      Topped up by NT$30,000, to NT$180,000.
      Round 2: #2 Playground, NT$180,000. You paid NT$180,000, which left NT$0.
      Unspent: NT$0.
      Top-ups are imaginary, so unspent shares add up to more than is left of the budget.
    > QUIT
    OK Goodbye.

**To choose a minimum,** ask how few supporters a project could have, for you still to prefer it to keeping the money. Every project that has that many is funded, unless it doesn't fit in what's left.
- **A low one spends more.** But with `TOPUP 1`, a project that only its proposer approved can take all that's left.
- **A high one leaves more unspent.** If no losing project reaches it, there are no top-ups at all.
- **It's a number of supporters, and is fixed before you know the turnout.** So go by how many you expect to vote, and not by how many are enrolled. If you expect 400 and want one in twenty behind a project, send `TOPUP 20`.
- **It can't keep out a project that wins without top-ups,** however few approved that one.

## The protocol
A request is one line of UTF-8. The greeting and each reply are a line that begins with `OK` or `ERR word`, then any indented details, and then an empty line. Those lines end in CR LF. src/refusal.stet lists the words.

| Who | Commands |
|-|-|
| Anyone | `HELP`, `STATUS`, `PROJECTS`, `PROJECT number`, `RESULTS`, `ROUND number`, `LOGIN code`, `ORGANIZER token`, `QUIT` |
| A resident | `APPROVE number …`, `UNAPPROVE number …`, `BALLOT`, `CONFIRM`, `SHARE` |
| The organizer | `BUDGET dollars`, `TOPUP minimum`, `TOPUP OFF`, `PROPOSE number dollars title [\| text]`, `WITHDRAW number`, `ENROLL name`, `REISSUE name`, `OPEN`, `CLOSE` |

A write gets `OK` only once it's on disk. After `ERR unsaved` or no reply, it may or may not have been saved.

A resident's draft follows what she last confirmed on any connection, or is blank if she hasn't confirmed anything, unless she's editing it on this one. `QUIT` warns her just when it differs from that ballot. Once her code is replaced, `QUIT` warns of any draft of that connection's own.

`LOGIN` ignores case, width, dashes and spaces in a code, and any invisible characters that were pasted with it, including the marks of direction. None of that goes for the organizer's token.

## Names
For `ENROLL` and `REISSUE`, these don't matter, so `尤瑪·達陸`, `尤瑪‧達陸` and `尤瑪 達陸` are one resident:
- Case, width and spaces.
- Invisible characters, meaning Unicode's default ignorable code points, such as the word joiner, the soft hyphen and variation selectors. Those that change the direction of text are refused.
- The dots `.`, `·` (U+00B7), `˙` (U+02D9), `•` (U+2022), `‧` (U+2027) and `・` (U+30FB), in either width. NOTES.md lists their rarer forms.

A name of nothing but spaces, those dots and invisible characters is refused. `LOGIN` greets a resident by her name as it was enrolled.

**Hyphens, accents and all other characters tell names apart.** So `Mei-ling` and `Meiling`, or `Zofia` and `Żofia`, can both be enrolled, and it's up to the organizer to notice if they're one person. An ellipsis such as `…` or `‥` isn't one of the dots, so it tells names apart too: `王...明` matches `王明`, and `王…明` matches neither. Tell namesakes apart by adding an address.

**A vote that an earlier version saved may have one name more than once,** with different spaces, dots or invisible characters. Those entries all stay, each with its own code and ballot, and each that votes gets a share. `REISSUE` of that name gets `ERR ambiguous` however it's typed, and changes nothing, so those codes can't be replaced. Nor can the code of an entry whose name has nothing else in it.

## What's proved, and what's only tested
A test tries some votes, but a proof, which the compiler checks, covers them all. It's proved that the count follows the method of equal shares and never spends more than the budget. Before it publishes an outcome, the server checks that it counted exactly the saved ballots. It's also proved that the projects can't change once voting opens, and that until the count is published, what a ballot approves makes no difference to what anyone without its code is told.

Reading what people type, wording the replies and coming through a crash are only tested. The rest of this section says exactly where each proof stops.

### Limits of all the proofs
- No proof rules out a panic. Those about the saved vote, secrecy and the dialogue assume that the store and the server library work as documented.
- The proofs are about the functions that decide. That a connection parses each line, hands them its command, its values and the right sign-in, sends their replies, and adds no refusal or change of its own is only tested. For that, the server is compared with a plain model, through generated sign-ins, drafts, new codes and power failures.
- They stop at exact figures. Rounding those and putting them into a reply, beside the right project, is only tested. Every line of the results is compared with a plain model on small votes. On the largest, with top-ups off and on, the rounds, the top-ups, the unfunded projects, each project's approvals and the unspent shares are compared with Python's fractions.
- They know a code only by its hash. That the hash tells codes apart is only tested, and that a code can't be guessed rests on its 16 random bytes.
- They don't cover what an earlier version saved, so an outcome that it published isn't proved right, and nor are its approvals. It's tested that such a vote opens with its projects, residents, codes, ballots and results, has top-ups off, and shows its approvals once it's counted.

### The count
These are proved, and src/method.stet has the exact terms:
- Every voter starts with the same share, and gets the same top-ups. Her share never pays for a project that she didn't approve, and never falls below zero.
- Each round funds the affordable project with the lowest maximum charge, and a tie goes to the lower number. From the first top-up on, that's among the eligible projects.
- Until there's been a top-up, the count doesn't stop while anything is affordable. With top-ups on, it never ends while an unfunded project has the minimum of supporters and fits in what's left.
- There's no top-up with them off, and the first one waits until nothing is affordable. Each is followed by a round, and a dollar less would have left every eligible project out of reach.
- Top-ups never cost a project its place. Whatever would be funded without them is funded in the same round, at the same charge, before any top-up (src/places.stet).
- A funded project is paid for exactly and only once, and the total is within the real budget.
- Each round, and the end of the count, records every project that was still unfunded, once, with its true number of supporters. It also records the lowest charge that would pay for it, or what its supporters had left if that was too little.
- Each round records how many supporters paid its charge in full.
- For any ballot, the amounts that `SHARE` starts from are right: what its share had, paid and kept in each round.

That the count finishes, and how long it takes, is only tested. So are the reason that `RESULTS` and `ROUND` give for a project that wasn't eligible, and `SHARE`'s totals of top-ups.

### The saved vote
These are proved of every command that changes it (src/state_rules.stet), and all but the first are also checked on every write:
- An outcome is published only if it's that count of the saved budget, projects and choice of top-ups, with each saved ballot counted once. This rests on a check at run time that what was counted is what's saved. If it isn't, the server panics and saves no outcome.
- Voting opens only with a budget and a project. After that, the budget, the projects and the choice of top-ups don't change. The vote never goes back a stage, and its outcome is final.
- A ballot is saved only for a resident, changes only while voting is open, and is never removed.
- A resident is never removed or renamed, and a new one's name matches nobody else's. Once voting closes, nobody is enrolled and no code changes.

It's only tested that confirmed ballots and new codes survive crashes and disk faults, that a ballot which races the closing counts exactly when it was confirmed, and that a closed vote always gets counted.

### How many approved a project
These are proved of `approval` in src/results.stet:
- There's no figure until the outcome is published. From then on there is one, unless nobody voted.
- It's exactly the number of saved ballots that approve the project, out of all the saved ballots.
- It equals the number of supporters that any round, or the end of the count, records for that project.

### The organizer's commands
These are proved:
- The commands run only on a connection that has given the organizer's token, and where no resident has signed in since.
- Until voting closes, and while there's room, `ENROLL` is accepted exactly when the name matches nobody's. It changes no other resident, and no ballot.
- Until voting closes, `REISSUE` is accepted exactly when the name matches just one resident's. It replaces her code and nobody else's, and keeps her name and every ballot. If it's refused, nothing changes.
- `TOPUP` is accepted exactly while the vote is being prepared. So is `OPEN`, once there's a budget and a project, unless a warning is owed. `CLOSE` is accepted exactly while voting is open. None of them changes anything else.
- Once a line other than `OPEN` has been refused on a connection, a warning is owed, and no command there opens the vote until one has got `ERR check_setup`.

These are only tested:
- A warning is owed at no other time, and only an `OPEN` which would have worked gets it.
- `BUDGET`, `PROPOSE` and `WITHDRAW` save what was typed, and an invisible title is refused.
- `ENROLL` and `REISSUE` show the code that they saved.
- Names match, or are refused, as the section on names says.

### A resident's commands
These are proved:
- A code signs in exactly when it's a resident's current one. Once it's replaced, the five commands that are only for residents are refused. Looking up a ballot takes its owner's code.
- With her current code, `BALLOT` is never refused. `APPROVE` and `UNAPPROVE` are accepted exactly when voting is open and the projects exist, and `SHARE` exactly when the count is saved. `CONFIRM` is accepted exactly when voting is open, though saving it can still fail.
- `APPROVE` and `UNAPPROVE` change just the projects that they name, in that connection's draft. Her first edit starts from her confirmed ballot, or from a blank one.
- A sign-in starts with no edits. Only `APPROVE` and `UNAPPROVE` make any, a `CONFIRM` that gets `OK` clears them, and a refused command leaves them as they were.
- Only `CONFIRM` casts a ballot. It makes that connection's draft her saved ballot, and changes nothing else. With no edits, it leaves her latest confirmed ballot as it is, or casts a blank one if she has none.
- `CONFIRM` gets `OK` only once the store reports that her ballot is saved.

It's only tested that `LOGIN` ignores the right characters in a code, that `BALLOT` and `SHARE` show her confirmed ballot, that replies list the right draft, and that `QUIT` warns of a draft when it should.

### Connections
It's proved that `QUIT` is never refused, whoever sends it, and that a connection sends all of its earlier replies before it saves another change.

It's only tested that a mistyped sign-in with a whole code closes the connection, that other typos keep the sign-in and the draft, and that the right person makes way when the server is full.

### Secrecy
It's proved (src/secrecy.stet) that until the outcome is published, what a resident's ballot approves makes no difference to any reply or refusal for a guest, the organizer or another resident. Afterward it shows only through that outcome, which includes how many approved each project. The proof says nothing of whether she voted, of timing, or of anyone who signs in with her code.

It's also proved (src/results.stet) that the sentence which says that one or two supporters fell short is the same whatever they had left. That no other line of `RESULTS` or `ROUND` states that amount is only tested.

## The code
The modules are in src/.
- **main**, **talk**, **protocol**, **reply** and **refusal** run the server and the dialogue. **warning** decides when `OPEN` only warns.
- **typed** has the rules that all typed text shares. **names** and **codes** say which spellings are the same name or the same code.
- **queries**, **booth** and **organizer** carry out each kind of visitor's commands, and **results** explains the count.
- **state** has the saved vote, which is made of **project**, **roll** and **ballot**. Its part **state_rules** has the rules for every change.
- **count** runs the rounds in two stages, **charge** prices one project, and **top_up** says which projects are eligible and finds the least top-up.
- **tally** ties the outcome to what was counted, and **counter** runs that after the closing. **statement** follows one share, and **amount** shows money.
- **method**, **places**, **secrecy** and **proofs/count** are only for the proofs.

package.stet limits which modules may call the functions that read a ballot or carry out a command's change. A new function of either kind needs a line there too.

A module's own tests are beside it. The tests that hold votes on the whole server are in src/scenes/, with a file for each topic, and **readme** runs the examples on this page. They share **client**, which talks to the server, **votes**, which sets up and holds a vote, and **replies**. test/ has the scripts for the largest vote, and test/old_votes/ has eight votes that earlier versions saved.

To check a change, run `stet prove --thorough` and then `stet test --thorough --scripts`.
