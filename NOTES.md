# Notes

## Open questions
There are none.

## Rules that must always hold

### The decision
- A proposal is accepted if it would win even at its worst: it gets its lowest score, every other gets its highest, and it loses whenever scores are level.
- It's declined if it would lose even at its best: it gets its highest score, every other gets its lowest, and it wins whenever scores are level.
- Every other proposal is in the lottery, where each has the same chance. So a clear winner never enters it, and one that could be level at the cutoff always does.
- Awards never outnumber the grains, and no grain is left over while a proposal goes without, unless the round is set aside.
- The draw's seed is made when the button is pressed. A proposal's ticket is the SHA-256 of `SEED:NUMBER`, and the lowest tickets win.

### The order of things
- The second look, the lock, the draw and setting aside come in that order, though a round may have just the lock. Each happens at most once, even if two people press together, and is never changed or undone.
- A second look and a lock each need at least one proposal, and a score for every proposal.
- After the lock, nothing that the decision rests on changes: the scores, ties, proposals, panel and number of grains.
- Only a locked round is drawn or set aside. It can be set aside with a draw or without one, and no lots are drawn after that.

### Who may do what
- Only a curator starts a round. Only one who runs it changes it, enters its proposals, chooses its panel, records ties, opens its second look, locks it, draws and sets it aside.
- Every curator or admin runs every round, except one in which they have a seat, a tie or a bar:
  - On the panel, they're only a reviewer.
  - A tie keeps them from running it for as long as it lasts, whoever entered it. Off the panel they change nothing in the round, not even their own tie.
  - Whoever leaves the panel during the second look is barred for good, even if they gave no score.
- Only a reviewer on the panel gives a score, and only in their own name. Nobody has one on a proposal that they have a tie to.
- A tie has at most one declaration, by the reviewer, and one record, which the curators share. They stand side by side, in either order, each with its own reason and its own lines of history. While the proposal stands, neither side can end the other's, and the tie lasts until both are gone.

### The second look
- Once it's open, no proposal is entered or edited, and no first score or its note is given or altered.
- The exception is a proposal that has no first score left. It takes one from any reviewer on the panel without a tie to it, even the one whose score was deleted.
- A proposal is disputed if the second look is open, and the highest and lowest first scores that it has left are 2 or more apart.
- Only a reviewer with a first score on a disputed proposal gives it a second, which they can change or clear until the lock.
- It only narrows: every second score lies from its proposal's lowest first score to its highest.
- At the lock, a reviewer's second score counts in place of their first. If they gave none, their first counts.

### What deletes a score
- A first score is deleted for good by its reviewer's tie to that proposal, by their removal from the panel, or by the proposal's withdrawal. Nothing else deletes one, and it doesn't come back with the seat or when the tie is removed.
- Every second score on that proposal goes with it, and the history counts both kinds. Otherwise only its author deletes a second score.

### The reviewers' figures
- They come only from the scores that counted in that round, and change nothing in its decision.
- A reviewer's mean is that of their scores, to one decimal place, with a half rounded up.
- They're lowest on a proposal if their score is below every other, and highest if it's above every other. A shared lowest or highest counts for nobody, and a proposal's only score counts toward the mean alone.

### The record
- Every change to a round but a score is in its history, which the whole panel can read.
- Disabling, enabling or renaming someone adds a line to the history of every unlocked round on whose panel they sit, and of no other. It says who did what to whom, and a renaming gives both names. A press that changes nothing adds no line.
- A second look, a lock, a draw, a setting aside and a line of history name the person who made them, and the time.
- A withdrawn proposal's number is never used again.
- A round can be deleted only while it has no proposals, so a locked one never can.

### Who may see what
- A round is seen by its panel and by curators. Nobody else can tell that it exists.
- Until the lock, nobody sees a score or its note but its author, not even an admin. The exception is that those who have a first score on a disputed proposal see all of its first scores and notes, lowest first, with no sign of whose they are.
- Everyone who sees the round sees which proposals are disputed, and how many first and second scores each proposal and the whole round have. The history tells them all, with a tie or without, how many scores a removal deleted.
- They see how many first and second scores each reviewer has given, and how many are wanted. From the lock on, and never before, they get the reviewers' figures too. Neither depends on the scores of a proposal that the viewer has a tie to.
- After the lock, they see every range, any first range, and why each proposal landed where it did. They see who gave which score and note too, except on a proposal that they have a tie to.

## Other rules

### Scores and awards
- A score is a whole number from 1 to 10, which its reviewer can change until the second look or the lock. A curator can go on to either before everyone has finished.
- One score is enough for a proposal, since ties can leave just one reviewer. Such a range looks surer than it is, so the curator is warned before locking.
- An award is one grain, and there's no least score for it. If there are as many grains as proposals, all are accepted.
- If no proposal is too close to call, the round is decided at the lock, with no draw.
- A laboratory can win twice in a round. Each proposal stands by itself, even one that's entered twice.
- If a proposal is edited, its scores still count, and are marked until their reviewers save them again, which they can't once a second look is open. The history gives the old and the new title or laboratory, whichever changed, and says if the summary did.
- In a second look, equal first scores are shown in the order of their notes' text. If just two reviewers scored a disputed proposal, each can still tell which is the other's, and the counts on the Panel screen can show who that is.

### Ties
- A tie is to a proposal, and not to its laboratory. It stays through any edit, and goes when the proposal is withdrawn, even if that's then entered again. The confirmation for withdrawing says so.
- A tie can only be entered for someone on the panel, and stays if they're taken off. The whole panel sees its reason.
- The Panel screen tells someone with a tie which proposals its counts and figures leave out. A reviewer who has no figures shows "No scores", or "No scores that you can see" to anyone with a tie in the round.
- A curator who has a tie or a bar still reads the round, and each of its screens says why they can't run it. If they have both, it gives the second look.

### People
- Anyone can join, as a reviewer. They see nothing until a curator seats them on a panel.
- A curator can't seat themselves. They can seat someone who hasn't yet accepted an invitation, but not someone who is disabled. Disabling an account keeps its seats, scores and ties.
- Two people can have the same name, so a curator sees each reviewer's address beside it. The panel and the history have just the name.
- An invitation can't be withdrawn while that person has a seat, a tie or a bar in any round, since a new invitation would start afresh. It can be sent again, or they can be disabled, which stops its link.
- Inviting someone again before they've accepted gives them the name that's typed. Nothing else renames anyone.
- The app sends mail only about accounts. The curator tells the laboratories, and can download the decision as a spreadsheet.

### A press from a screen that's out of date
Each of these is stopped, and the person can then press again.
- Opening a second look, if more scores are missing than the confirmation said. A score that arrives meanwhile doesn't stop it.
- Giving a second score, if one of the first scores that were shown has been deleted, and clearing one, if it or its note has changed.
- Removing a tie, if its reason has changed, and taking a reviewer off, if their number of first and second scores has.

### Ending a round
- Setting a round aside takes a reason of up to 160 characters, and a confirmation.
- The confirmation says that every tie has to be entered again in a new round, and that a curator who has one has to be seated first. So does the round's Decision screen afterward. That lists each declaration and record with its proposal, person and reason, even for those who have left the panel, or says that there were none.
- A round that's set aside says so in the list of rounds and on each of its screens, with who did it, when and why. Its ranges, outcomes, explanations, figures and draw stay readable, but each outcome is marked as no longer standing, in the spreadsheet too.
- Before the lock, a curator can withdraw every proposal, scored or not, and then delete the round. Its history and its bars go with it.

### The screens
- There's no limit on the length of a history, or on how much of it one person adds.
- The Decision screen draws each grain, with its winner's number or as spare, unless the round has more than 24.
- In a high-contrast theme, light or dark, the chosen score, the current tab and the chart's band are filled with the theme's highlight color.
