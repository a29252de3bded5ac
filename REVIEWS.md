# Reviews

## 2027-01-09, at f8ae9d4
**No bug found.** There are questions for the owner below, and the first matters most.

### What was tried
- **The rules,** on the built server: 400 random rounds of scores, ties, seats, withdrawals and second looks. Verdicts were compared with a brute-force model, and each viewer's figures with exact fractions.
- **Callers:** a stranger, a visitor, four presses of the draw at once, repeated invitations, and a new ADMIN_EMAIL that already has an account.
- **Restarts:** the server was killed between rounds, and while three reviewers were scoring, and lost nothing that it had confirmed. With its data file cut short by hand, it starts without the last changes, even a draw, and says so in its log.
- **Size and text:** 1,000 proposals, 12 reviewers and full-length notes, where each call that was timed took under 0.1 s. Also 2^63 - 1 grains, blank-looking titles, and formulas, quotes, markup and Hebrew in the page and the spreadsheet.
- **The page:** two tabs on one score, a lost reply, and forms and confirmations left open across a second look, a lock, a tie or a removal. Screens were looked at on a desktop and a phone.

### For the owner to decide
Each of these was seen, and follows the rules as they're written. README.md and NOTES.md named none of the first four.

1. **After a second look, someone with a tie can work out who marked their proposal down.** Ann, Bo and Di give proposal 1 a 9, a 9 and a 4, and Ed has a tie to it. Di gives it a second score of 8, Bo gives second scores to proposals 3 and 4, and Admin locks. Ed's Panel screen has Ann with no second scores, Bo with 2 and Di with 1. Ed reads both of Bo's by name, and sees that proposal 1 went from "4 to 9" to "8 to 9". So Di gave the 4. The figures were cut back to prevent just this, and the same screen says that they "don't show who gave which". Should someone with a tie still see each reviewer's count of second scores?
2. **A reviewer can keep a curator from recording their tie.** Ann declares a tie, so Admin's attempt to record it gets "That tie is already on record." Ann then removes hers, and gives the proposal a 10. The history shows the tie and its removal. Should a curator be able to make a declared tie stick?
3. **One reviewer can undo everyone's second scores on a proposal.** With 1 grain, Ann, Bo and Di give proposal 1 a 9, a 9 and a 4, and proposal 2 a 6 each. Di's second score of 8 makes proposal 1 a clear winner. Ann declares a tie to it and removes that, which deletes her 9 and Di's 8. If Admin locks before Di scores again, both proposals draw lots. The history shows what was deleted. Should those who lose a second score be told?
4. **A deleted first score shows whose it was, before the lock.** In a second look, Ann sees her 9, a 6 and a 2, without names. Bo declares a tie, and the 6 goes. So the 6 and its note were Bo's, and the 2 and its note are Di's. NOTES.md only gives the case of two scorers.
5. **A curator can read sealed scores through a second account.** They invite another address of their own, seat it, and give a 1. Once they open the second look, that account reads the proposal's other first scores and notes, unless all are 1 or 2.
6. **A curator who has read the first scores can go on to run the round.** Cy reads them from the panel in a second look, and Admin takes Cy off it. Cy then takes off the reviewer who gave the low score, and locks, which makes a close call a clear winner. The history shows both removals.

These gaps are already written down, and are as described:
- A reviewer with a tie gave the rival a 1, and lifted their own proposal from declined into the lottery.
- A lone scorer turned their 3 into a 10 during a second look, and the proposal was accepted.
- An admin with a tie demoted the round's curator, and its history showed nothing.
- The same round was run and drawn twice, and both showed an award.
- A proposal was withdrawn and entered again, and the reviewer whose tie a curator had recorded then gave it a 10.
- A scored proposal was given another title and laboratory, and won on its old score. The history showed the edit.
