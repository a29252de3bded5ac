# Notes

## Open questions
The brief leaves these open. Each says what the app does until the owner decides.

1. **Does a reviewer give one score, or a range?** One whole score, from 1 to 10. A proposal's range runs from the lowest score that any reviewer gave it to the highest. So one harsh reviewer can keep a proposal from being a clear winner, and one generous reviewer can keep it in the lottery.
2. **Can a proposal ask for several grains?** No. An award is one grain.
3. **Is one score enough?** Yes, since ties can leave just one reviewer. But such a range is a single point, which looks surer than it is, so the curator is warned before locking.
4. **Is there a least score to be lent a grain?** No. If there are as many grains as proposals, all are accepted, however they scored. The curator can withdraw a proposal or lend fewer grains before the lock.
5. **Can a lock be undone, as for a tie that comes to light late?** No, because whoever had seen the results could then steer them. The cure is a new round, and the old one stays on record.
6. **May a laboratory win twice in a round?** Yes. Each proposal stands by itself.

## Rules that must always hold

### The decision
- A proposal is accepted if it would win even at its worst: it gets its lowest score, every other gets its highest, and it loses every tie.
- A proposal is declined if it would lose even at its best: it gets its highest score, every other gets its lowest, and it wins every tie.
- Every other proposal is in the lottery. So a clear winner never enters it, and a possible tie at the cutoff always does.
- Awards never outnumber the grains, and no grain is left over while a proposal goes without.
- Everyone in the lottery has the same chance.

### The order of things
- Scores can't be locked until every proposal has one.
- Once the scores are locked, nothing that the decision rests on changes: the scores, ties, proposals, panel and number of grains.
- Lots are drawn only after the lock, and only once, even if two people press the button together.
- A lock and a draw are never changed or removed.

### Who may do what
- Only a curator starts a round, changes it, enters its proposals, chooses its panel, locks it and draws.
- Whoever sits on a round's panel is only a reviewer in that round, whatever their role.
- Only a reviewer on the panel gives a score, and only in their own name.
- Nobody has a score on a proposal that they have a tie to.
- A reviewer declares their own ties, and a curator can record anyone's. Neither can remove one that the other entered.

### Who may see what
- A round is seen by its panel and by curators. Nobody else can tell that it exists.
- Until the lock, nobody sees a score or a note but its author. That includes curators and admins, who see only who has scored what.
- After the lock, the panel and curators see every range, and why each proposal landed where it did. They see who gave which score and note too, except on a proposal that they have a tie to.

## Other rules
- Anyone can join, as a reviewer. They see nothing until a curator seats them on a panel.
- Every curator can run every round. An admin is a curator who also gives out roles.
