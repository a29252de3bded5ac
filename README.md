# Too Close to Call

A review panel for scarce asteroid samples. A curator starts a round with a few grains to lend, enters the laboratories' proposals and seats a panel. Reviewers score, in private, the proposals that they have no ties to. The curator may then open a second look, in which those who scored a disputed proposal read each other's scores and notes, without names, and can narrow its range with a second score. When the curator locks the scores, the app accepts those that win even at their worst and declines those that lose even at their best. The curator draws lots for the grains that are left, and the panel sees why each proposal landed where it did. The Panel screen then shows each reviewer's mean, and how often they were lowest or highest, which helps in choosing the next panel. If a tie comes to light after the lock, a curator sets the round aside and starts another.

    ADMIN_EMAIL=you@example.com ADMIN_PASSWORD=a-long-password stet run --watch

Open http://127.0.0.1:8081 and sign in with those. The admin is a curator too, and invites reviewers and other curators at People. Until you set up mail, each invitation's link is printed in the terminal. Admins can demote or disable each other. `stet run --watch` and `stet test` need Node 22.15 or later.

NOTES.md has the rules.

## Nine limits
- **A new round starts with no ties.** The app can't tell which proposals are the same, so it carries nothing over from a round that's set aside. That round's Decision screen lists its ties, which all have to be entered again. A curator who has one has to be seated first, and can run the new round until then.
- **A reviewer with a tie can mark the rivals down.** They still score the other proposals. By giving each a 1, they can lift their own from declined into the lottery, and pull a clear winner into it too. The panel only sees that after the lock.
- **Someone with a tie can sometimes tell who gave a score, after the lock.** They aren't shown that, but they do see their proposal's range and how many scores it has. So they can tell if just one reviewer could score it, or if everyone gave it the same.
- **A lone scorer can replace their first score.** In a second look, a proposal that has no score left takes a new one from any reviewer without a tie. So its only scorer can declare a tie, remove it and score again. The history shows the tie, and that it deleted a score.
- **A curator's second account can read first scores.** They can invite another address of their own, seat it and give a score. In a second look, that account reads the first scores and notes of each disputed proposal that it scored, and the first account still runs the round.
- **A deleted first score shows whose it was.** If a tie or a removal deletes one during a second look, those who were reading that proposal's first scores see which score and note went, and the history says whose they were.
- **A passing tie deletes everyone's second scores on that proposal.** A reviewer who scored it can declare a tie and remove it. The second scores don't come back, so its range can widen again unless they're given afresh before the lock. The history says how many were deleted.
- **The app can't tell that two rounds lend the same grains.** Both show their awards until a curator sets one aside. Nothing stops a curator who dislikes a draw from running the round again, though the first stays on record.
- **Someone with a tie can still change accounts.** If they disable or rename one of the round's reviewers, its history says so. But an admin with a tie can also disable or demote the curator who runs it, or invite another, and no history shows that.

## What's proved
### The rule
For any ranges and any number of grains:
- An accepted proposal wins however the scores fall within their ranges, and a declined one loses however they fall.
- A proposal that could be level with another at the cutoff is always in the lottery. A clear winner or a clear loser never is.
- Awards never outnumber the grains, and no grain is left over while a proposal goes without.
- The band of scores that the chart is given has no gap, and a range meets it just if that proposal is in the lottery. Drawing it is only tested.

### What can be saved
All but the last four hold for every change that the server can save, even by code that's added later.

Who may do what:
- Only a curator who has no seat and no tie in a round changes the round or its proposals, records a tie, opens its second look, locks it, draws or sets it aside.
- Whoever leaves the panel during the second look is barred for good from all of that in that round, and from removing a curator's record of a tie. Nobody else is barred.
- Only a reviewer on the panel gives a first score, in their own name. Nobody has one on a proposal that they have a tie to.
- A first score is only deleted along with its proposal or its reviewer's seat, or for a tie. That a reviewer's scores do go with their seat is only tested.
- While a proposal is in the round, a curator can't remove or reword a reviewer's declaration of a tie, and a reviewer can't do that to a curator's record. The tie lasts while either does. Nobody removes their own tie once they're off the panel.
- A withdrawn proposal leaves no scores or ties, and its number isn't used again in that round.
- Only a curator or an admin sets someone else's name.

The second look:
- It's opened only once, before the lock, when every proposal has a score. It's never undone, unless its round is deleted.
- From then on no proposal is entered or edited, and no first score or its note is altered. A first score can still be deleted, and a proposal that has none left takes a new one.
- Only a reviewer with a first score on a disputed proposal gives it a second score, in their own name.
- Second scores only narrow a range: each lies within the first scores that its proposal still has. This doesn't limit a new first score, which can be outside the range that the proposal had when the second look opened.
- When a first score is deleted, so is every second score on that proposal. Otherwise only its author deletes a second score, unless the proposal is withdrawn.

The lock and the draw:
- The lock saves the round's grains and every proposal's true range. That runs from the lowest to the highest of the scores that count: each reviewer's second, or else their first. If there was a second look, and only then, it also saves the range of the first scores that are left.
- After the lock, the round's scores, ties, proposals, panel and grains don't change, and nor does the lock.
- Lots are drawn only after the lock, only once, and among just the proposals in the lottery. The saved seed gives each a ticket, and the lowest tickets win.
- A round is set aside only after its lock, and only once. Its lock and any draw stay as they were, no lots are drawn from then on, and it's never undone or reworded.

The history, where what a line says is only tested:
- Every change to a round but a score adds a line, and no line is edited or removed. The exception is deleting the round, which needs it to have no proposals.
- A second look, a lock, a draw, a setting aside and a line of history name the person who made them, and the time.
- Changing someone's name adds a line to every unlocked round on whose panel they sit. That other rounds get none is only tested.

Proved only of the code that does each job today:
- The draw's button makes just one seed, from 16 new random bytes, and saves that seed. Another way to draw would need its own proof.
- Disabling or enabling an account adds one line to each unlocked round on whose panel that person sits. Other rounds get none, and a press that changes nothing adds none. The compiler lets no other code disable or enable anyone.
- Before the lock, a reviewer on the panel can declare a tie, and a curator who runs the round can record it, whatever the other has entered. Each is saved with its own reason, and only a second from the same side is refused.
- An account is never removed while it has a seat or a tie, or is barred from a round, so nobody sheds one of those by being invited afresh at the same address.

### What the server sends
The decision, with a draw or without one:
- The panel and the curators get it once the scores are locked, and nobody else does.
- It lists each of the round's proposals once, with its locked range and any first range, its true outcome, and its own title, laboratory and lot. It has the saved seed, and the names of those who locked and drew. The list's order is only tested.
- It says whether the round is set aside. Who did that, when and why is only tested.
- Its awards never outnumber the round's grains. Once no proposal is still in the lottery, no grain is left over while a proposal goes without.

The reviewers' figures:
- The panel and the curators get them once the scores are locked. Nobody gets them sooner, and nobody else gets them.
- They come from the scores that count, leaving out just the proposals that the viewer has a tie to. A reviewer has figures unless that leaves them no score.
- Each mean is right, with a half rounded up. So is the number of proposals on which that reviewer's score was below every other, or above every other. A proposal with just one score adds to neither number.
- They give away nothing of a score or a note that's in an unlocked round, in another round, or on a proposal that the viewer has a tie to.

The Panel screen's counts:
- No reviewer's counts depend on a proposal that the viewer has a tie to. They'd be the same if any first or second score there were added, changed or deleted, before the lock or after. That they're the right numbers is only tested.

Other people's scores and notes:
- A proposal is disputed just if the second look has been opened, and two of its first scores are 2 or more apart.
- The function that shows first scores without names answers only before the lock, and only those who scored that disputed proposal. It gives just that proposal's, lowest first. That the order of equal scores gives no sign of whose they are is only tested.
- Apart from the first scores that you're shown that way, and from which proposals are disputed, these replies give away nothing of someone else's score or note before the lock:
  - a round's overview, proposals, panel, ties, disputes, readiness to lock, decision and history
  - the answer or the refusal when you give or clear a score, seat a reviewer, open a second look, lock or draw
- The function that shows scores and notes by name answers only after the lock, only the panel and curators, and never someone with a tie to that proposal. It gives just that proposal's. That they're then sent on unchanged is only tested.

"Gives away nothing" means that the reply would be the same if that score or note were different. It doesn't cover how long a call takes, or what it saves. After the lock, it's only proved of the figures and the Panel screen's counts, and someone with a tie can learn more from their proposal's range, as the limits above say.

### Where the proofs stop
- They trust Stet's store, sign-in, random bytes and SHA-256. They don't rule out a panic, which refuses the request.
- They take each account for one person, so they can't see someone who has two. The name that's shown is the one that the account has now.
- They only know the ties that are on record now. A reviewer who removes their declaration is treated as having no tie, unless a curator has recorded it too.
- They cover what this release saves, so an earlier lock or draw may be by a curator who had a tie, and someone whom an earlier release took off a panel isn't barred. When it starts on rows that another release saved, it checks that each lock has its round's grains and proposals, that each draw has just the close calls and the right number of winners, and that no score has a tie. It doesn't check older ranges against their scores, or older draws against their seeds.

## What's only tested
- That each proposal in the lottery has the same chance. The panel can work a draw out again from its seed, but has to trust whoever runs the server.
- That the first or second score that's saved is the one that the reviewer sent.
- That no other reply gives away a score before the lock, such as the list of rounds or the answer to declaring a tie, and that a stranger can't tell that a round exists. The compiler does limit the functions that can open a saved score to the seven in src/main.stet. Whoever can read the server's data folder can read every score.
- That the server accepts the changes that it should, and explains what it refuses. Generated rounds are compared with a plain model.
- That a late press doesn't delete something that has changed since it was shown.
- A round's stage, its counts of scores, and which proposals still want one from a reviewer.
- All that the page shows, including the chart, the reviewers' figures, a set-aside round's ties and the spreadsheet. High-contrast themes are tested by their pixels, in Chromium's emulation alone.

`stet prove --thorough` and `stet test --thorough --scripts` run all of that. The tests include curators who open a second look, draw or set a round aside at the same moment, a score that races the second look or the lock, a second score that races a tie, a tie's record that races the removal of its declaration, lost replies, crashes, and rounds of 300 proposals on the built server. The access test notes that it recognizes nothing in `locking/readiness`, whose reply is only numbers. It does check that a stranger is refused there, and another test checks that those numbers don't depend on someone else's round.

## Where things are
- share/cutoff.stet is the rule, and share/cutoff_proofs.stet is what follows from it. src/lottery.stet is the draw, and src/figures.stet works out how each reviewer scored.
- src/state.stet is the saved data, src/rules.stet is what every change has to follow, and src/access.stet says who may see and do what. src/valid.stet, src/decision_proofs.stet, src/figures_proofs.stet and src/privacy.stet are for the proofs about replies, and src/narrowing_proofs.stet for the proof that a second look only narrows. The other files in src/ export what the page calls.
- site/src/ is the page, which starts in app.stet.

The page uses Stet's look, data tables, dialogs, menus, toasts, MultiSelect and range slider. It leaves two parts where they might have fitted. A round's tabs are links and not widgets/tabs, so that each has an address. The range chart isn't an extra/data_table, since it's one drawing on a shared scale, and its order is part of what it says. Nor are the reviewers' figures, which are added to the rows of the Panel screen's list, and keep its order.

## Putting it online
Stet's pages are experimental, and `stet doc KNOWN.pages` lists their known bugs. An earlier release may refuse this one's data, so take a backup before you upgrade.

For a hosting service, run `stet release --verify --target x86_64-linux-gnu` and then `stet deploy docker`, which adds a Dockerfile and out/backup. Ship everything in out/, and give it these settings. `stet doc DEPLOY BACKUPS` has the rest.
- HOST=0.0.0.0 serves other machines, and PORT is 8080 by default. HOSTS lists the names that people call it by, separated by commas, such as notes.example.com or a router's nas.lan or nas.fritz.box. The server refuses any other, apart from an address or a local name such as localhost.
- STET_BEHIND_PROXY=https says that a proxy in front of it handles TLS. With no proxy, as on a local network, set it to `none`. Passwords and cookies then travel unencrypted.
- DATA is the folder that it saves in, which has to be on a disk that lasts. After the first start, set DATA_THERE=1, so that it won't start empty if that disk is missing. Back it up with `out/backup --from FOLDER --to NEW_FOLDER`, and never with cp.
- ADMIN_EMAIL and ADMIN_PASSWORD add an admin. Use an address that's yours, since its mail can reset the password. If no admin can sign in, a new address adds another.
- SMTP is the mail relay's HOST:PORT, and SMTP_LOGIN is user:password@HOST if it needs a login. MAIL_FROM is the sender's address, and SITE_URL is where a mail's links lead.
