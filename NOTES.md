# Notes

## Open questions
The brief leaves these open. Each says what the app does until the owner decides.

1. **Does a reviewer give one score, or a range?** One whole score, from 1 to 10. A proposal's range runs from the lowest score that any reviewer gave it to the highest. So one harsh reviewer can keep a proposal from being a clear winner, and one generous reviewer can keep it in the lottery.
2. **Can a proposal ask for several grains?** No. An award is one grain.
3. **Is one score enough?** Yes, since ties can leave just one reviewer. But such a range is a single point, which looks surer than it is, so the curator is warned before locking.
4. **Is there a least score to be lent a grain?** No. If there are as many grains as proposals, all are accepted, however they scored. The curator can withdraw a proposal or lend fewer grains before the lock.
5. **Can a lock be undone, as for a tie that comes to light late?** No, because whoever had seen the results could then steer them. The cure is a new round, and the old one stays on record. Nothing marks it as replaced, so both show awards, and a curator who dislikes a draw can run the round again.
6. **May a laboratory win twice in a round?** Yes. Each proposal stands by itself, even one that's entered twice.
7. **Is a tie to a proposal, or to a laboratory?** To a proposal, since a tie may be to one of its people. A reviewer with a tie to a laboratory declares it on each of that laboratory's proposals.
8. **Are reviewers anonymous to each other?** Only until the lock. After it, someone with a tie isn't shown who gave which score, but may be able to tell from the range if few scored it. If just one did, the range is that reviewer's score, and the Panel screen can show who that was.
9. **May someone with a tie score that proposal's rivals?** Yes, as the brief has it. But by giving every rival a 1, they can lift their own from declined into the lottery, and pull a clear winner into it too. The panel only sees that after the lock. The alternative is that a tie bars them from the whole round.
10. **May a curator who has a tie run the round?** Yes. A curator can't declare one, and one that's left from their time on the panel only hides who said what. They can still withdraw a rival or remove a reviewer, which the history shows.
11. **Is a change to a reviewer's account a change to their rounds?** No, so it's in no history and the lock doesn't stop it. Any curator, even one on the same panel, can disable a reviewer before they score, or rename one who hasn't yet accepted by inviting them again.
12. **Should ties follow a proposal that's withdrawn and entered again?** They don't, so the reviewer can score it until the tie is entered again. An edit keeps the ties and the scores, even if it names another laboratory, and the history doesn't say what was edited.
13. **May a round be deleted once it has been scored?** Yes, before the lock, by withdrawing each proposal first. Its history goes with it, so nothing shows that it existed.
14. **Is there a limit on what one person can add?** No. A reviewer who keeps declaring and removing a tie can add thousands of lines to a round's history in seconds.

## Rules that must always hold

### The decision
- A proposal is accepted if it would win even at its worst: it gets its lowest score, every other gets its highest, and it loses every tie.
- A proposal is declined if it would lose even at its best: it gets its highest score, every other gets its lowest, and it wins every tie.
- Every other proposal is in the lottery. So a clear winner never enters it, and a possible tie at the cutoff always does.
- Awards never outnumber the grains, and no grain is left over while a proposal goes without.
- Everyone in the lottery has the same chance.
- The draw's seed is made when the button is pressed. A proposal's ticket is the SHA-256 of `SEED:NUMBER`, and the lowest tickets win.

### The order of things
- Scores can't be locked until every proposal has one.
- Once the scores are locked, nothing that the decision rests on changes: the scores, ties, proposals, panel and number of grains.
- Lots are drawn only after the lock, and only once, even if two people press the button together.
- A lock and a draw are never changed or removed.

### The record
- Every change to a round but a score is in its history, which the whole panel can read.
- A lock, a draw and a line of history name the person who made them, and the time.
- A withdrawn proposal's number is never used again.
- A round can be deleted only while it has no proposals, so a locked one never can.

### Who may do what
- Only a curator starts a round, changes it, enters its proposals, chooses its panel, locks it and draws.
- Whoever sits on a round's panel is only a reviewer in that round, whatever their role.
- Only a reviewer on the panel gives a score, and only in their own name.
- Nobody has a score on a proposal that they have a tie to.
- A reviewer declares their own ties, and a curator can record anyone's. Neither can remove one that the other entered.

### Who may see what
- A round is seen by its panel and by curators. Nobody else can tell that it exists.
- Until the lock, nobody sees a score or a note but its author. That includes curators and admins. The others see only how many scores each proposal has, and how many each reviewer has given.
- After the lock, the panel and curators see every range, and why each proposal landed where it did. They see who gave which score and note too, except on a proposal that they have a tie to.

## Other rules
- Anyone can join, as a reviewer. They see nothing until a curator seats them on a panel.
- Every curator can run every round. An admin is a curator who also gives out roles.
- Two people can have the same name, so a curator sees each reviewer's address beside it. The panel and the history have just the name.
- A curator can't seat themselves. They can seat someone who hasn't yet accepted an invitation, but not someone who is disabled.
- An invitation can't be withdrawn while that person has a seat or a tie in any round, since a new invitation would start without them. It can be sent again, or they can be disabled, which stops its link.
- A reviewer can change their score until the lock. A curator can lock before everyone has finished.
- A tie deletes that reviewer's score, which doesn't come back if the tie is removed. The whole panel sees a tie's reason.
- Taking a reviewer off the panel deletes their scores and keeps their ties. Disabling their account keeps both.
- Removing a tie is stopped if its reason has changed since it was shown, and taking a reviewer off is stopped if their number of scores has. The person can then press again.
- If a proposal is edited, the scores that it has still count, and are marked until their reviewers save them again.
- If no proposal is too close to call, the round is decided at the lock, with no draw.
- The app sends mail only about accounts. The curator tells the laboratories, and can download the decision as a spreadsheet.
