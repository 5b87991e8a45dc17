# Reviews

## 2027-01-07, of d76acdd
**No bug was found.**

### What was tried
All of it was on the built server, over sockets.
- **The count.** 1,500 drawn votes, with many ties, blank and replaced ballots, drafts, new codes and restarts. 405 had top-ups. Their rounds, unfunded projects, shares and approvals all matched a new model in exact fractions.
- **Earlier versions.** 120 votes that d9ad4c5 and 4d5dfb7 counted read correctly today. 4d5dfb7 refuses to open a vote that has top-ups on, and leaves it whole.
- **The largest vote.** Three of 50,000 random ballots and 100 projects, with top-ups off and on. Each was counted within 5 seconds and 160 MB, had the right approvals, and read the same after a restart.
- **Input.** The edges of numbers and lines, full-width text, Big5, control characters, 26 pairs of look-alike names, a line cut short, HTTP, wrong codes and tokens, and a pasted roster of 6,000 with a bad line in the middle.
- **Races.** 24 residents kept confirming during a `CLOSE`, a kill or a stop, 30 times in all. No confirmed ballot was lost.
- **The data folder.** Each file cut short, damaged or removed, a file that couldn't grow, a link, a second server, and the folder or its journal replaced while in use.

### For the owner to decide
None of these is counted as a bug, but each was seen and could hurt someone. README.md already names the first four.
1. **One person can keep everyone out.** With `ulimit -Hn` at 1,024, a stranger filled the server and sent `STATUS` on each connection every second. Every newcomer got `ERR busy` before a chance to sign in. So it went too with 448 silent sign-ins on one code. Only a limit in the tunnel prevents it.
2. **The organizer can read a ballot.** While voting was open, `REISSUE`, `LOGIN` with the new code and `BALLOT` showed a resident's choices. All that the resident can notice is that her code has stopped working.
3. **One person can get two shares.** `Mei-ling`, `Meiling` and `Mei‑ling` with a non-breaking hyphen (U+2011) were all enrolled, though the first and last look the same. So were `王明` and the same name with a blank Braille cell (U+2800) in it. In a vote that d9ad4c5 saved, `王明` and `王 明` both voted and were both counted, and neither code could be replaced.
4. **A tiny vote's results reveal ballots.** With two voters, `PROJECTS` tells each what the other approved, even for a project that lost.
5. **A mistyped sign-in leaves the last resident signed in.** On a shared terminal, one resident doesn't `QUIT`, and the next types `LOGN code`, or `LOGIN` with no space before the code. That gets `ERR unknown`, but if she goes on, her `APPROVE` and `CONFIRM` cast the first resident's ballot. Neither reply says whose ballot it is.
6. **Tampering with the data folder can drop confirmed ballots, and only the log says so.**
   - After `mv data data.old; cp -a data.old data` under a running server, an immediate `CONFIRM` got `OK` and was saved only in data.old. The next, 0.3 seconds later, got `ERR unsaved`.
   - After a kill, a journal that was cut to 90% opened with 15 of its 20 ballots. After a clean stop, the same cut was refused with exit code 4.

In a flood of silent connections, the server library drops some within a second with `ERR busy`, where NOTES.md speaks only of 5 seconds and `ERR idle`. That's its way of holding off callers.
