# Reviews

## 2027-01-09, at f8ae9d4
**No bug found.** There are questions for the owner below, and the first matters most.

### What was tried
- **The rules,** on the built server: 400 random rounds of scores, ties, seats, withdrawals and second looks. Verdicts were compared with a brute-force model, and each viewer's figures with exact fractions.
- **Callers:** a stranger, a visitor, four presses of the draw at once, repeated invitations, and a new ADMIN_EMAIL that already has an account.
- **Restarts:** the server was killed between rounds, and while three reviewers were scoring, and lost nothing that it had confirmed. With its data file cut short by hand, it starts without the last changes, even a draw, and says so in its log.
- **Size and text:** 1,000 proposals, 12 reviewers and full-length notes, where each call that was timed took under 0.1 s. Also 2^63 - 1 grains, blank-looking titles, and formulas, quotes, markup and Hebrew in the page and the spreadsheet.
- **The page:** two tabs on one score, a lost reply, and forms and confirmations left open across a second look, a lock, a tie or a removal. Screens were looked at on a desktop and a phone.

### For the owner to decide
Each of these was seen, and follows the rules as they're written. README.md and NOTES.md named none of the first four.

1. **After a second look, someone with a tie can work out who marked their proposal down.** Ann, Bo and Di give proposal 1 a 9, a 9 and a 4, and Ed has a tie to it. Di gives it a second score of 8, Bo gives second scores to proposals 3 and 4, and Admin locks. Ed's Panel screen has Ann with no second scores, Bo with 2 and Di with 1. Ed reads both of Bo's by name, and sees that proposal 1 went from "4 to 9" to "8 to 9". So Di gave the 4. The figures were cut back to prevent just this, and the same screen says that they "don't show who gave which". Should someone with a tie still see each reviewer's count of second scores?
2. **A reviewer can keep a curator from recording their tie.** Ann declares a tie, so Admin's attempt to record it gets "That tie is already on record." Ann then removes hers, and gives the proposal a 10. The history shows the tie and its removal. Should a curator be able to make a declared tie stick?
3. **One reviewer can undo everyone's second scores on a proposal.** With 1 grain, Ann, Bo and Di give proposal 1 a 9, a 9 and a 4, and proposal 2 a 6 each. Di's second score of 8 makes proposal 1 a clear winner. Ann declares a tie to it and removes that, which deletes her 9 and Di's 8. If Admin locks before Di scores again, both proposals draw lots. The history shows what was deleted. Should those who lose a second score be told?
4. **A deleted first score shows whose it was, before the lock.** In a second look, Ann sees her 9, a 6 and a 2, without names. Bo declares a tie, and the 6 goes. So the 6 and its note were Bo's, and the 2 and its note are Di's. NOTES.md only gives the case of two scorers.
5. **A curator can read sealed scores through a second account.** They invite another address of their own, seat it, and give a 1. Once they open the second look, that account reads the proposal's other first scores and notes, unless all are 1 or 2.
6. **A curator who has read the first scores can go on to run the round.** Cy reads them from the panel in a second look, and Admin takes Cy off it. Cy then takes off the reviewer who gave the low score, and locks, which makes a close call a clear winner. The history shows both removals.

These gaps are already written down, and are as described:
- A reviewer with a tie gave the rival a 1, and lifted their own proposal from declined into the lottery.
- A lone scorer turned their 3 into a 10 during a second look, and the proposal was accepted.
- An admin with a tie demoted the round's curator, and its history showed nothing.
- The same round was run and drawn twice, and both showed an award.
- A proposal was withdrawn and entered again, and the reviewer whose tie a curator had recorded then gave it a 10.
- A scored proposal was given another title and laboratory, and won on its old score. The history showed the edit.

## 2027-01-09, at a75b07d
**One small bug,** in how the page looks. None was found in the scores, the decision or who sees what. This review looked where the one above didn't.

### The bug
**In a high-contrast theme, a reviewer can't see which score they've chosen.**
- **Input:** turn on forced colors, as Windows' contrast themes do. Here that was Chromium's emulation of `forced-colors: active`, both light and dark. Ann opens a proposal that she has given a 7, and clicks 2.
- **Right answer:** the 7 is marked, and then the 2, as they are in the usual colors. Nothing else on that screen says what she gave, or what she's about to save.
- **What happened:** all ten boxes look alike. Pictures of the scale before and after the click are identical, though the form's value went from 7 to 2. So she can't notice a slip before she saves it. In the light theme, the name of the round's current tab is also almost black on dark blue.

### What was tried
- **Upgrades:** data from four earlier releases, back to the first, with an open, a locked and a drawn round. The draw and its history were unchanged, the locked round had its figures, and the rounds could be finished. The three releases from before second looks then refused the newer data, as README.md warns.
- **Accounts:** joining at an invited address, inviting or withdrawing someone who is disabled, has accepted or outranks you, used and stopped links, a changed password, and 1,200 people. Two admins demoted each other at once 100 times, and one was always left.
- **Mail,** through a relay on this machine: refused, slow and non-ASCII addresses among good ones, and an outage across a restart.
- **Scoring in Chromium:** the keyboard, Back, a reload, a double click, a slow line, a save while the server was down, and a half-written note when the proposal was edited, the second look opened or the round was locked. The next person to sign in on the same browser saw nothing of the last one's unsaved score or note.
- **The other screens in Chromium:** two curators editing one round, sorting, searching, the download, printing, dark colors, the longest text at 320 pixels wide, and scrolling through 150 rows. With 60 past rounds and 1,000 proposals, the Decision screen took under a second.
- **Not tried:** out/backup, the Dockerfile and the verifying in `stet release --verify`, whose tools aren't on this machine. The release itself passed.

### For the owner to decide
Each of these was seen. The first matters most.

1. **A round that replaces another starts with no ties.** Ann, and Cy who is a curator, have recorded ties to proposal 1. Admin sets the round aside for someone else's tie, and enters the same proposals in a new one. There Ann gives proposal 1 a 10. Cy locks the scores, draws the lots, and reads who gave it a 4. Nothing warns anyone. NOTES.md gives a new round as the cure for a late tie, and doesn't say that every earlier tie has to be entered again, for which Cy has to be seated first. Should a new round be able to take over the ties, or at least remind the curator?
2. **Sending an invitation again can lower its role.** Admin invites Fay as a curator. The only way to send it again is the same form, whose role starts at Reviewer. Admin types her name and address, and she's now a reviewer. The page only says "The invitation is on its way." NOTES.md mentions the name changing, but not the role. Should there be a "Send again"?
3. **Nobody is told when an invitation can't be delivered.** The relay refused one address, and the server gave up on it at once. Only the server's log says so, so a curator may wait for a reviewer who never heard. Should People show it?
4. **The history can't always be searched by a proposal's number.** With 12 proposals entered on 9 January 2027, "proposal 3" finds one line, but "proposal 2", "proposal 7" and "proposal 9" each find all 12, since the search also matches the digits of the date. Should it leave the date out?
