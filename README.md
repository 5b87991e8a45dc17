# Neighborhood Budget Ballot

A TCP server where residents browse costed projects and confirm ballots, which are then counted by the method of equal shares. Every voter gets the same imaginary purse. Each round funds the affordable project with the lowest maximum charge per supporter, from its supporters' purses. A supporter who can't afford an equal part gives what she has left, and the others make up the difference. The count uses exact fractions. The organizer can also have it spend the leftover, by topping up every purse equally.

## Running it

    stet build
    export ORGANIZER_TOKEN=$(python3 -c 'import secrets; print(secrets.token_hex(16))')
    echo $ORGANIZER_TOKEN
    tmp/main --listen 127.0.0.1:7000 --data data

Connect with any client that sends lines, such as netcat or telnet, and type `HELP`. A data folder holds one vote, so use a new one for the next.

**Take care with the codes.** The server speaks plain TCP, so put a TLS or SSH tunnel in front of it before you open it to a network.

**Use a long token,** like the one above. A short one is accepted, and can be guessed.

**Always `QUIT` a shared terminal.** Until you do, whoever types there can see and replace your ballot. As a safeguard, a line that gets `ERR unknown` closes the connection if it holds 32 hexadecimal digits in a row, read as `LOGIN` reads a code, whether or not they're anyone's code. Any other typo keeps the sign-in and the draft. That includes a mistyped `LOGIN` with a digit missing, and a code after another command. So wait to be greeted by your own name before you vote.

**The organizer is trusted,** and so is whoever can read the data folder. She sees each code and can replace it until voting closes. A reissued code shows the resident's ballot, and can replace it while voting is open.

**A code can't be replaced after the closing.** From then on, a resident who loses hers can't see her ballot or her share, and whoever finds it can.

**Limit each client's connections in the tunnel.** The server sees only the tunnel's address, and doesn't limit one person's connections. So a client who keeps sending, or signs in many times with one code, could hold every place. The number of places depends on `ulimit -Hn`, and is about 450 if that's 1,024. When they're all taken, quiet guests and residents who have finished make way for newcomers.

**Turnout is public while voting is open,** since `STATUS` counts the ballots. How many voters approved each project is hidden from everyone until the count is published. From then on it's public, so a tiny vote's results can reveal ballots.

**The results can hint at a ballot, even in a large vote.** Where a project was out of reach, `RESULTS` and `ROUND` give what its supporters had left only if there were three or more. One or two just had `too little left`, even in a vote that an earlier version counted. But charges, top-ups and the totals of three or more are still shown, and a reader may work out from them what someone paid for.

**Leave the data folder alone until the vote is counted.** Moving or editing the folder of an unfinished vote can lose ballots, even confirmed ones.

**A published outcome is never counted again,** even by a later version.

## A vote
The organizer prepares it. Each `ENROLL` replies with a secret code, to pass on to that resident.

    ORGANIZER <token>
    BUDGET 300000
    PROPOSE 1 60000 榕樹下的長椅 | Benches under the banyan
    PROPOSE 2 80000 Alley lights
    PROPOSE 3 140000 Rooftop garden
    PROPOSE 4 90000 Mural
    ENROLL 林美玲
    ENROLL 陳志明
    ENROLL 王小華
    OPEN

**Read `PROJECTS` before you open the vote,** since opening is for good. A line can be accepted and still not be what you meant: `PROPOSE 4 9 萬 壁畫` costs NT$9. If any line other than `OPEN` has been refused on your connection, the next `OPEN` there that would have worked changes nothing, and gets `ERR check_setup`. The one after that opens the vote, unless another line was refused in between.

Each resident browses and votes, and may come back to change her ballot.

    LOGIN <code>
    PROJECTS
    PROJECT 1
    APPROVE 1 3
    CONFIRM

`LOGIN` ignores case, width, dashes and spaces in a code, and any invisible characters that were pasted with it, including the marks of direction. None of that goes for the organizer's token.

Her draft follows what she last confirmed on any connection, unless she's editing it on this one.

Say that the second resident approves 3, and the third approves 2 and 4. Once the organizer sends `CLOSE`, anyone can read `RESULTS` and each `ROUND`, and a resident can ask for her `SHARE`.

    ROUND 3
    OK Round 3 funded #3 Rooftop garden, NT$140,000.
      Its maximum charge, NT$100,000, was the lowest of any affordable project.
      1 supporter paid that much.
      1 supporter had less, and paid whatever was left.
      #4 Mural, NT$90,000: Out of reach. Its 1 supporter had too little left.

    SHARE
    OK Your share was NT$100,000.
      Round 1: #1 榕樹下的長椅, NT$60,000. You paid NT$60,000, which left NT$40,000.
      Round 3: #3 Rooftop garden, NT$140,000. You paid NT$40,000, which left NT$0.
      Unspent: NT$0.

Once the ballots are counted, `PROJECTS` and `PROJECT` also say how many voters approved each project, unless nobody voted. A voter is a resident with a confirmed ballot, even a blank one.

    PROJECTS
    OK 4 projects.
      #1 榕樹下的長椅, NT$60,000. Approved by 1 of 3 voters.
      #2 Alley lights, NT$80,000. Approved by 1 of 3 voters.
      #3 Rooftop garden, NT$140,000. Approved by 2 of 3 voters.
      #4 Mural, NT$90,000. Approved by 1 of 3 voters.

    PROJECT 1
    OK #1 榕樹下的長椅, NT$60,000
      Benches under the banyan
      Approved by 1 of 3 voters.

## Top-ups
The count often stops with much of the budget unspent, since the supporters of each losing project have too little between them. Before `OPEN`, the organizer can send `TOPUP minimum` to have it go on from there. `TOPUP OFF` is the default, and `STATUS` shows the choice.

1. An unfunded project is eligible while it has at least the minimum of supporters, and costs no more than what's left of the real budget. From here on, only eligible projects can be funded, and the count ends when there are none.
2. If none of them is affordable, every share gets the fewest whole dollars that make one affordable. A blank ballot's share gets them too.
3. One round is held as usual, and the count goes back to step 1.

The added dollars are imaginary. They only decide which project comes next, and the neighborhood never spends more than its budget.

    BUDGET 400000
    PROPOSE 1 110000 Mural
    PROPOSE 2 250000 Playground
    TOPUP 2

Say that one resident approves 1, two approve 2, and a fourth confirms a blank ballot. Without top-ups, nothing would be funded. With them, the first resident reads:

    RESULTS
    OK The vote funded 1 of 2 projects, with NT$250,000 of NT$400,000.
      4 residents voted, so each share was NT$100,000.
      Top-up: NT$25,000 for every share.
      Round 1: #2 Playground, NT$250,000, at up to NT$125,000 a supporter.
      Not funded: #1 Mural, NT$110,000. It had 1 supporter, and top-ups need 2.
      Unspent: NT$150,000.
      ROUND explains a round, and SHARE shows where your own share went.

    SHARE
    OK Your share was NT$100,000.
      Topped up by NT$25,000, to NT$125,000.
      Not funded: #1 Mural, NT$110,000. You paid nothing.
      Unspent: NT$125,000.
      Top-ups are imaginary, so unspent shares add up to more than is left of the budget.

**To choose a minimum,** ask how few supporters a project could have, for you still to prefer it to keeping the money. Every project that has that many is funded, unless it doesn't fit in what's left.
- **A low one spends more.** With `TOPUP 1`, the vote above funds the mural too, and leaves NT$40,000. But a project that only its proposer approved can then take all that's left.
- **A high one leaves more unspent.** If no losing project reaches it, there are no top-ups at all.
- **It's a number of supporters, and is fixed before you know the turnout.** So go by how many you expect to vote, and not by how many are enrolled. If you expect 400 and want one in twenty behind a project, send `TOPUP 20`.
- **It can't keep out a project that wins without top-ups,** however few approved that one.

## The protocol
A request is one line of UTF-8. The greeting and each reply are a line that begins with `OK` or `ERR word`, then any indented details, and then an empty line. Those lines end in CR LF. src/refusal.stet lists the words.

| Who | Commands |
|-|-|
| Anyone | `HELP`, `STATUS`, `PROJECTS`, `PROJECT number`, `RESULTS`, `ROUND number`, `LOGIN code`, `ORGANIZER token`, `QUIT` |
| A resident | `APPROVE number …`, `UNAPPROVE number …`, `BALLOT`, `CONFIRM`, `SHARE` |
| The organizer | `BUDGET dollars`, `TOPUP minimum`, `TOPUP OFF`, `PROPOSE number dollars title [\| text]`, `WITHDRAW number`, `ENROLL name`, `REISSUE name`, `OPEN`, `CLOSE` |

A write gets `OK` only once it's on disk. After `ERR unsaved` or no reply, it may or may not have been saved.

There's room for 100 projects and 50,000 residents. A vote of that size takes from 5 to 30 seconds to count, and about 200 MB of memory with ordinary names. Top-ups can add rounds, and it's still counted within a minute. The worst case that a review found, 50,000 names filled with U+FDFA, took about 520 MB of memory and 460 MB of disk.

## Names
For `ENROLL` and `REISSUE`, these don't matter, so `尤瑪·達陸`, `尤瑪‧達陸` and `尤瑪 達陸` are one resident:
- Case, width and spaces.
- Invisible characters, meaning Unicode's default ignorable code points, such as the word joiner, the soft hyphen and variation selectors. Those that change the direction of text are refused.
- The dots `.`, `·` (U+00B7), `˙` (U+02D9), `•` (U+2022), `‧` (U+2027) and `・` (U+30FB), in either width. NOTES.md lists their rarer forms.

A name of nothing but spaces, those dots and invisible characters is refused. `LOGIN` greets a resident by her name as it was enrolled.

**Hyphens, accents and all other characters tell names apart.** So `Mei-ling` and `Meiling`, or `Zofia` and `Żofia`, can both be enrolled, and it's up to the organizer to notice if they're one person. An ellipsis such as `…` or `‥` isn't one of the dots, so it tells names apart too: `王...明` matches `王明`, and `王…明` matches neither. Tell namesakes apart by adding an address.

**A vote that an earlier version saved may have one name more than once,** with different spaces, dots or invisible characters. Those entries all stay, each with its own code and ballot, and each that votes gets a share. `REISSUE` of that name gets `ERR ambiguous` however it's typed, and changes nothing, so those codes can't be replaced. Nor can the code of an entry whose name has nothing else in it.

## What's proved
These limits apply to all of it:
- No proof rules out a panic. Those about the saved vote, secrecy and the dialogue assume that the store and the server library work as documented.
- The proofs are about the functions that decide. That a connection hands them what was typed, sends their replies, and adds no refusal or change of its own is only tested.
- They stop at exact figures. Rounding those and putting them into a reply, beside the right project, is only tested.
- They know a code only by its hash. That the hash tells codes apart is only tested, and that a code can't be guessed rests on its 16 random bytes.
- They don't cover what an earlier version saved. If it published the outcome, that outcome and its approvals aren't proved right.

**The count** (src/method.stet has the exact terms):
- Every voter starts with the same share, and gets the same top-ups. Her share never pays for a project that she didn't approve, and never falls below zero.
- Each round funds the affordable project with the lowest maximum charge, and a tie goes to the lower number. From the first top-up on, that's among the eligible projects.
- Until there's been a top-up, the count doesn't stop while anything is affordable. With top-ups on, it never ends while an unfunded project has the minimum of supporters and fits in what's left.
- There's no top-up with them off, and the first one waits until nothing is affordable. Each is followed by a round, and a dollar less would have left every eligible project out of reach.
- Top-ups never cost a project its place. Whatever would be funded without them is funded in the same round, at the same charge, before any top-up (src/places.stet).
- A funded project is paid for exactly and only once, and the total is within the real budget.
- Each round, and the end of the count, records every project that was still unfunded, once, with its true number of supporters. It also records the lowest charge that would pay for it, or what its supporters had left if that was too little.
- Each round records how many supporters paid its charge in full.
- For any ballot, the amounts that `SHARE` starts from are right: what its share had, paid and kept in each round.

**The saved vote,** whichever command changes it (`State.rules` in src/state.stet):
- An outcome is published only if it's that count of the saved budget, projects and choice of top-ups, with each saved ballot counted once. This rests on a check at run time that what was counted is what's saved. If it isn't, the server panics and saves no outcome.
- Voting opens only with a budget and a project. After that, the budget, the projects and the choice of top-ups don't change. The vote never goes back a stage, and its outcome is final.
- A ballot is saved only for a resident, changes only while voting is open, and is never removed.
- A resident is never removed or renamed, and a new one's name matches nobody else's. Once voting closes, nobody is enrolled and no code changes.

All but the first are also checked on every write.

**How many approved a project** (`approval` in src/results.stet):
- There's no figure until the outcome is published. From then on there is one, unless nobody voted.
- It's exactly the number of saved ballots that approve the project, out of all the saved ballots.
- It equals the number of supporters that any round, or the end of the count, records for that project.

**The organizer's commands:**
- They run only on a connection that has given the organizer's token, and where no resident has signed in since.
- Until voting closes, and while there's room, `ENROLL` is accepted exactly when the name matches nobody's. It changes no other resident, and no ballot.
- Until voting closes, `REISSUE` is accepted exactly when the name matches just one resident's. It replaces her code and nobody else's, and keeps her name and every ballot. If it's refused, nothing changes.
- `TOPUP` is accepted exactly while the vote is being prepared. So is `OPEN`, once there's a budget and a project, unless a warning is owed. `CLOSE` is accepted exactly while voting is open. None of them changes anything else.
- Once a line other than `OPEN` has been refused on a connection, a warning is owed, and no command there opens the vote until one has got `ERR check_setup`. That it's owed only then, and that only an `OPEN` which would have worked gets it, is only tested.

**A resident's commands:**
- A code signs in exactly when it's a resident's current one. Once it's replaced, the five commands that are only for residents are refused. Looking up a ballot takes its owner's code.
- `QUIT` is never refused, whoever sends it.
- With her current code, `BALLOT` is never refused. `APPROVE` and `UNAPPROVE` are accepted exactly when voting is open and the projects exist, and `SHARE` exactly when the count is saved. `CONFIRM` is accepted exactly when voting is open, though saving it can still fail.
- `APPROVE` and `UNAPPROVE` change just the projects that they name, in that connection's draft. Her first edit starts from her confirmed ballot, or from a blank one.
- A sign-in starts with no edits. Only `APPROVE` and `UNAPPROVE` make any, a `CONFIRM` that gets `OK` clears them, and a refused command leaves them as they were.
- Only `CONFIRM` casts a ballot. It makes that connection's draft her saved ballot, and changes nothing else. With no edits, it leaves her latest confirmed ballot as it is, or casts a blank one if she has none.
- `CONFIRM` gets `OK` only once the store reports that her ballot is saved.

For both kinds of command, a connection sends all of its earlier replies before it saves another change.

**Secrecy** (src/secrecy.stet): until the outcome is published, what my ballot approves makes no difference to any reply or refusal for a guest, the organizer or another resident. Afterward it shows only through that outcome, which includes how many approved each project.
- That doesn't hide whether I voted, since `STATUS` counts the ballots. It says nothing of timing.
- It leaves out anyone who signs in with my code, which the organizer has seen and can replace.
- The sentence that says that one or two supporters fell short is the same whatever they had left (src/results.stet). That no other line of `RESULTS` or `ROUND` states that amount is only tested.

package.stet limits which modules may call the functions that read a ballot or carry out a command's change. A new function of either kind needs a line there too.

## What's only tested
- Parsing a line, and passing its command, its values and the right sign-in to the proved functions.
- Which characters `LOGIN` ignores in a code.
- That a mistyped sign-in with a whole code closes the connection, and that other typos keep the sign-in and the draft.
- That `BUDGET`, `PROPOSE` and `WITHDRAW` save what was typed, that `ENROLL` and `REISSUE` show the code that they saved, and that `BALLOT` and `SHARE` show her confirmed ballot.
- That replies list the right draft, and that `QUIT` warns of one just when it differs from her confirmed ballot, or from a blank one if she has none. Once her code is replaced, it warns of any draft of that connection's own.
- Which names match: that case, width, spaces, dots and invisible characters don't matter, that any other character does, and that a name with no other is refused.
- That an invisible title is refused.
- The reason that `RESULTS` and `ROUND` give for a project that wasn't eligible, and `SHARE`'s totals of top-ups.
- That a vote which an earlier version saved opens with its projects, residents, codes, ballots and results, and with top-ups off. Once counted, it shows each project's approvals too. test/old_votes has eight such folders.
- Who makes way when the server is full.
- The wording and rounding of results. Every line is compared with a plain model on small votes. On the largest, with top-ups off and on, the rounds, the top-ups, the unfunded projects, each project's approvals and the unspent shares are compared with Python's fractions.
- That the count finishes, and how long it takes.
- That confirmed ballots and new codes survive crashes and disk faults, that a ballot which races the closing counts exactly when it was confirmed, and that a closed vote always gets counted.

The server is also compared with a plain model, through generated sign-ins, drafts, new codes and power failures.

## The code
- **main**, **talk**, **protocol**, **reply** and **refusal** run the server and the dialogue.
- **queries**, **booth** and **organizer** carry out each kind of visitor's commands, and **results** explains the count.
- **state** has the saved vote and its rules, which are made of **project**, **roll** and **ballot**.
- **charge** prices one project, **top_up** finds the least top-up, **count** runs the rounds, **tally** ties the outcome to what was counted, and **counter** runs that after the closing. **statement** follows one share, and **amount** shows money.
- **method**, **places** and **secrecy** are only for the proofs.
