# Notes

## Open questions
Each says what the app does until the owner decides.

1. **Should the history tell someone with a tie how many scores a removal deleted?** It does, as it tells everyone: "took Bo off the panel, which deleted 4 scores" includes any that Bo gave their proposal. That's taken as a count for the round. It's only of scores that no longer count, and the proposal's own count shows the same fall.

## Rules that must always hold

### The decision
- A proposal is accepted if it would win even at its worst: it gets its lowest score, every other gets its highest, and it loses every tie.
- A proposal is declined if it would lose even at its best: it gets its highest score, every other gets its lowest, and it wins every tie.
- Every other proposal is in the lottery. So a clear winner never enters it, and a possible tie at the cutoff always does.
- Awards never outnumber the grains, and no grain is left over while a proposal goes without, unless the round is set aside.
- Everyone in the lottery has the same chance.
- The draw's seed is made when the button is pressed. A proposal's ticket is the SHA-256 of `SEED:NUMBER`, and the lowest tickets win.

### The order of things
- Scores can't be locked until every proposal has one.
- Once the scores are locked, nothing that the decision rests on changes: the scores, ties, proposals, panel and number of grains.
- Lots are drawn only after the lock, and only once, even if two people press the button together.
- A lock and a draw are never changed or removed.
- A locked round can be set aside, before or after its draw, but only once, even if two people press together. That's final, it changes nothing of the lock or the draw, and no lots are drawn after it.

### The second look
- It's opened at most once, before the lock, and only when every proposal has a score, even if two people press together. It can't be undone.
- It only narrows. Every second score lies from its proposal's lowest first score to its highest, and no first score or its note is altered once it's open.
- Once it's open, no proposal is entered or edited, and no first score is given. The exception is a proposal that has none left, which takes one.
- Any reviewer on the panel without a tie to that proposal may give it. That includes the one whose score was deleted, once their tie is removed or they're seated again.
- A proposal is disputed if the second look is open, and its highest and lowest first scores are 2 or more apart. That, and its limits, follow from the first scores that are left.
- Only a reviewer with a first score on a disputed proposal gives it a second score. They can change or clear that until the lock.
- When a first score is deleted, so is every second score on that proposal. Otherwise only its author deletes a second score.
- At the lock, a reviewer's second score counts in place of their first. If they gave none, their first counts.

### The reviewers' figures
- They come only from the scores that counted in that round, so a second score stands in place of its first. They change nothing in its decision.
- A reviewer's mean is that of their scores, to one decimal place, with a half rounded up.
- They're lowest on a proposal if their score is below every other, and highest if it's above every other. A shared lowest or highest counts for nobody, and a proposal's only score counts toward the mean alone.

### The record
- Every change to a round but a score is in its history, which the whole panel can read.
- Disabling, enabling or renaming someone adds a line to the history of every unlocked round on whose panel they sit, saying who did what to whom. A renaming gives both names. A press that changes nothing adds no line, and a locked round gets none.
- A second look, a lock, a draw, a setting aside and a line of history name the person who made them, and the time.
- A withdrawn proposal's number is never used again.
- A round can be deleted only while it has no proposals, so a locked one never can.

### Who may do what
- Only a curator starts a round, changes it, enters its proposals, chooses its panel, opens its second look, locks it, draws and sets it aside.
- Whoever sits on a round's panel is only a reviewer in that round, whatever their role.
- Nobody runs a round in which they have a tie, whoever entered it, even as an admin. Off the panel they change nothing in it, not even their own tie. They run it again once no tie of theirs is left in it.
- Nobody runs a round after sitting on its panel while its second look was open, even as an admin, and even if they gave no score. That's for good. A removal under an earlier release bars nobody.
- Only a reviewer on the panel gives a score, and only in their own name.
- Nobody has a score on a proposal that they have a tie to.
- A reviewer on the panel declares their own ties, and a curator who runs the round can record anyone's. A declaration and a record of the same tie stand side by side, in either order, each with its own reason and its own lines of history. The tie lasts until both are gone.
- While its proposal stands, neither a reviewer nor a curator can end a tie that the other entered.

### Who may see what
- A round is seen by its panel and by curators. Nobody else can tell that it exists.
- Until the lock, nobody sees a second score or its note but its author. That includes curators and admins.
- The same goes for a first score and its note, except that those who have a first score on a disputed proposal see all of that proposal's. They come lowest first, with no sign of whose they are.
- Everyone who sees the round sees which proposals are disputed, and how many first and second scores each proposal and the whole round have.
- They see each reviewer's counts of first and second scores too, both given and wanted. None of those depends on the scores of a proposal that the viewer has a tie to, before the lock or after.
- After the lock, the panel and curators see every range, any first range, and why each proposal landed where it did. They see who gave which score and note too, except on a proposal that they have a tie to.
- Nobody is shown or sent the reviewers' figures before the lock. The panel and curators see them from then on, without the scores of any proposal that the viewer has a tie to.

## Other rules
- A reviewer gives a proposal one whole score, from 1 to 10. Its range runs from the lowest of its scores that count to the highest.
- One score is enough, since ties can leave just one reviewer. Such a range looks surer than it is, so the curator is warned before locking.
- An award is one grain, and there's no least score for it. If there are as many grains as proposals, all are accepted.
- A laboratory can win twice in a round. Each proposal stands by itself, even one that's entered twice.
- A tie is to a proposal, and not to its laboratory. It stays through any edit, and goes when the proposal is withdrawn, even if that's then entered again. The confirmation for withdrawing says so.
- A reviewer with a tie still scores that proposal's rivals.
- Anyone can join, as a reviewer. They see nothing until a curator seats them on a panel.
- Every curator can run every round in which they have no seat and no tie, and in whose second look they didn't sit. An admin is a curator who also gives out roles.
- A curator who has a tie, or sat in the second look, still reads the round, and each of its screens says why they can't run it. If both are true, it gives the second look. A lock or a draw that such a curator saved under an earlier release stands.
- Someone with a tie in a round may still change the accounts of the people in it, since an account isn't part of the round. If they disable or rename one of its reviewers, its history says so. No history shows an admin disabling or demoting the curator who runs it, or inviting another.
- A tie has at most one declaration and one record, which all the curators share. One that an earlier release saved keeps its side and its reason.
- A tie can only be entered for someone on the panel, so a curator who has one is seated by another first.
- Two people can have the same name, so a curator sees each reviewer's address beside it. The panel and the history have just the name.
- A curator can't seat themselves. They can seat someone who hasn't yet accepted an invitation, but not someone who is disabled.
- An invitation can't be withdrawn while that person has a seat or a tie in any round, or once they've sat in a second look, since a new invitation would start afresh. It can be sent again, or they can be disabled, which stops its link.
- Inviting someone again before they've accepted gives them the name that's typed. Nothing else renames anyone.
- A reviewer can change their first score until the second look or the lock. A curator can go on to either before everyone has finished.
- A round with no proposals can't have a second look, since none could then be entered.
- Opening a second look is stopped if more scores are missing than the confirmation said. A score that arrives meanwhile doesn't stop it.
- Equal first scores are shown in the order of their notes' text. If just two reviewers scored a disputed proposal, each can still tell which is the other's, and the counts on the Panel screen can show who that is.
- A second score is stopped if one of the first scores that were shown has since been deleted. The reviewer can then save it again.
- A tie or a removal from the panel deletes no second scores on a proposal that that reviewer hadn't scored. The history says how many it did delete, as it does for a withdrawal.
- A tie deletes that reviewer's score, which doesn't come back if the tie is removed. The whole panel sees a tie's reason.
- Taking a reviewer off the panel deletes their scores and keeps their ties. Disabling their account keeps both.
- Removing a tie is stopped if its reason has changed since it was shown, clearing a second score if that or its note has, and taking a reviewer off if their number of first and second scores has. The person can then press again.
- If a proposal is edited, the scores that it has still count, and are marked until their reviewers save them again, which they can't once a second look is open. The history gives the old and the new title or laboratory, whichever changed, and says if the summary did.
- The Panel screen has the figures in every locked round, even one that's drawn, set aside or from an earlier release. A reviewer who has none shows "No scores", or "No scores that you can see" to anyone with a tie in the round.
- The Panel screen tells someone with a tie which proposals its counts and figures leave out.
- If no proposal is too close to call, the round is decided at the lock, with no draw.
- The cure for a tie that comes to light after the lock is to set the round aside, and start another. That takes a reason of up to 160 characters, and a confirmation.
- The confirmation says that every tie has to be entered again, and that a curator who has one has to be seated first. So does the Decision screen of a round that's set aside, which lists each declaration and record with its proposal, person and reason, or says that there were none. That includes the ties of those who have left the panel.
- A round that's set aside says so in the list of rounds and on each of its screens, with who did it, when and why. Its ranges, outcomes, explanations and draw stay readable, but each outcome is marked as no longer standing, in the spreadsheet too.
- Before the lock, a curator can withdraw every proposal, scored or not, and then delete the round. Its history goes with it.
- There's no limit on the length of a history, or on how much of it one person adds.
- A release doesn't start on a saved lock or draw that doesn't add up. It doesn't check older ranges against their scores, or older draws against their seeds.
- In a high-contrast theme, light or dark, the chosen score, the current tab and the chart's band are filled with the theme's highlight color.
- The app sends mail only about accounts. The curator tells the laboratories, and can download the decision as a spreadsheet.
