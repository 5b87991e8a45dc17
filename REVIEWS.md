# Reviews

## 2027-01-07, of d76acdd
**No bug was found.**

### What was tried
All of it was on the built server, over sockets.
- **The count.** 1,500 drawn votes, with many ties, blank and replaced ballots, drafts, new codes and restarts. 405 had top-ups. Their rounds, unfunded projects, shares and approvals all matched a new model in exact fractions.
- **Earlier versions.** 120 votes that d9ad4c5 and 4d5dfb7 counted read correctly today. 4d5dfb7 refuses to open a vote that has top-ups on, and leaves it whole.
- **The largest vote.** Three of 50,000 random ballots and 100 projects, with top-ups off and on. Each was counted within 5 seconds and 160 MB, had the right approvals, and read the same after a restart.
- **Input.** The edges of numbers and lines, full-width text, Big5, control characters, 26 pairs of look-alike names, a line cut short, HTTP, wrong codes and tokens, and a pasted roster of 6,000 with a bad line in the middle.
- **Races.** 24 residents kept confirming during a `CLOSE`, a kill or a stop, 30 times in all. No confirmed ballot was lost.
- **The data folder.** Each file cut short, damaged or removed, a file that couldn't grow, a link, a second server, and the folder or its journal replaced while in use.

### For the owner to decide
None of these is counted as a bug, but each was seen and could hurt someone. README.md already names the first four.
1. **One person can keep everyone out.** With `ulimit -Hn` at 1,024, a stranger filled the server and sent `STATUS` on each connection every second. Every newcomer got `ERR busy` before a chance to sign in. So it went too with 448 silent sign-ins on one code. Only a limit in the tunnel prevents it.
2. **The organizer can read a ballot.** While voting was open, `REISSUE`, `LOGIN` with the new code and `BALLOT` showed a resident's choices. All that the resident can notice is that her code has stopped working.
3. **One person can get two shares.** `Mei-ling`, `Meiling` and `Mei‑ling` with a non-breaking hyphen (U+2011) were all enrolled, though the first and last look the same. So were `王明` and the same name with a blank Braille cell (U+2800) in it. In a vote that d9ad4c5 saved, `王明` and `王 明` both voted and were both counted, and neither code could be replaced.
4. **A tiny vote's results reveal ballots.** With two voters, `PROJECTS` tells each what the other approved, even for a project that lost.
5. **A mistyped sign-in leaves the last resident signed in.** On a shared terminal, one resident doesn't `QUIT`, and the next types `LOGN code`, or `LOGIN` with no space before the code. That gets `ERR unknown`, but if she goes on, her `APPROVE` and `CONFIRM` cast the first resident's ballot. Neither reply says whose ballot it is.
6. **Tampering with the data folder can drop confirmed ballots, and only the log says so.**
   - After `mv data data.old; cp -a data.old data` under a running server, an immediate `CONFIRM` got `OK` and was saved only in data.old. The next, 0.3 seconds later, got `ERR unsaved`.
   - After a kill, a journal that was cut to 90% opened with 15 of its 20 ballots. After a clean stop, the same cut was refused with exit code 4.

In a flood of silent connections, the server library drops some within a second with `ERR busy`, where NOTES.md speaks only of 5 seconds and `ERR idle`. That's its way of holding off callers.

## 2027-01-08, of 9988122
**No bug was found.** The code is the same as in the review above, so this one looked elsewhere.

### What was tried
All of it was on the built server, over sockets.
- **Changing versions while voting is open.** 100 votes passed through some of d9ad4c5, 480c1a6, cf8dabd, 11f0374 and bfc450a to today's version, with a kill or a stop at each change. Half then went back to an earlier version, and forward again. Every name, code and ballot was kept, and `ENROLL`, `REISSUE` and the approvals were right.
- **A failing disk.** Each write and sync of `CONFIRM`, `CLOSE` and the saving of the outcome was made to fail in turn, with EIO and with ENOSPC. The server always recovered without a restart, and nothing that got `OK` was lost after a kill.
- **Restarts while busy.** 15 handovers by `STET_TAKE_OVER` during 1.4 million `CONFIRM`s, stops during the count, SIGINT and SIGHUP, and 40 copies of a data folder that was being written to.
- **Size.** A roster of 50,000 pasted on one connection took 4 seconds. With ballots that each approved about 97 of 100 projects, the 100 rounds took 3 seconds. 300 clients who never read their replies held nobody up. That vote was counted with `STET_MEMORY=100M`. At 80M, far below README.md's figure, the server crashed in the count, and finished it when restarted without the limit.
- **Time and places.** Silent connections got `ERR idle` after a real 30 minutes, and a draft on a live one was kept. On a full server, guests who had sent half a line made way, and newcomers who took 20 seconds over their codes got in.
- **Names.** 32,199 other spellings of 18,873 characters, by case, normal form and a word joiner. Apart from the ellipses and `˙`, only the Turkish `ı` didn't match its capital `I`, which is Unicode's default.
- **Other input.** A byte at a time, a half-closed connection, the server's own greeting, a byte order mark, telnet's control bytes, odd tokens and folder names, and one vote's folder inside another's. No code or token was in the data files or the log.

### For the owner to decide
None of these is counted as a bug, but each was seen and could hurt someone.
1. **A large vote's results can reveal a ballot too.** If a losing project has one supporter, who may well be its proposer, `ROUND` and `RESULTS` show anyone her share as it falls. That tells which funded projects she approved.
   - With `BUDGET 400000` and 400 voters, 200 approved #1 at NT$100,000, and one of them also approved #2 at NT$50,000. A guest read that each share was NT$1,000, and of #2, `Its 1 supporter had NT$500 left.` So she approved #1.
   - In 39 of 40 drawn votes with 400 voters, 20 projects and one such supporter, a guest could tell exactly which funded projects she had approved.
   - The ticket for top-ups gives that very sentence, so it looks wanted. But rule 7 in NOTES.md says that nobody sees my share without my code, and README.md warns only of tiny votes.
2. **A pasted setup opens the vote even if a line was refused.** One paste had `PROPOSE 2 80,000 Lights` and `TOPUP ON`, which each got an `ERR`, and ended with `OPEN`, as README.md's example does. Voting opened without #2 or top-ups, and neither could then be added. In the same paste, `PROPOSE 4 9 萬 壁畫`, meant as NT$90,000, was accepted as `#4 萬 壁畫, NT$9`.
3. **With `TOPUP 1`, one voter can take all that's left,** as README.md says. Of 400 voters, 399 got their NT$100,000 project, and the other got her own for NT$300,000.
4. **Rounding can make a loser look affordable.** With `BUDGET 1000000`, 401 voters and 64 supporters, `RESULTS` said `Not funded: #1 Garden, NT$159,601. Its 64 supporters had about NT$159,601.00 left.` They were a quarter of a cent short, so the count is right, but the line doesn't show why the project lost.
5. **A short organizer's token is accepted, and guesses from a local tunnel aren't slowed.** A client on the same machine found `ORGANIZER_TOKEN=7391` in half a second. The log warned at the start that the token was short, and said nothing of the 7,391 wrong tries. The token that README.md makes is too long to guess.
6. **A code that's lost after the closing can't be shut out.** `REISSUE` got `ERR closed`, while `LOGIN` and `BALLOT` with that code still showed the ballot.
