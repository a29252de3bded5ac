# Too Close to Call

This web app helps a review panel lend scarce asteroid grains to laboratories. Reviewers score the proposals in private, and each proposal gets a range, from its lowest score to its highest. The app accepts those that win even at their worst, declines those that lose even at their best, and draws lots among the rest.

A *curator* runs each round. A *tie* is a reviewer's conflict of interest, which keeps them from scoring that proposal. NOTES.md has the full rules.

## Try a round
Start the server from this folder. It saves its data in data/.

    ADMIN_EMAIL=you@example.com ADMIN_PASSWORD=a-long-password stet run

1. Open http://127.0.0.1:8080, and sign in with that address and password. You're an admin, which is a curator who also gives out roles.
2. At **People**, invite Ann at ann@example.com and Bo at bo@example.com, as reviewers. No mail is set up, so the terminal prints a link for each.
3. At **Rounds**, press **New round**, and start one called Ryugu with 2 grains. Press **Enter proposals**, add the four in the table below, each from any laboratory, and close the form.
4. At **Panel**, choose Ann and Bo, and press **Seat on the panel**.
5. Open Ann's link, choose a password, and sign in as her. Open Ryugu, press **Score the next one**, and save each of her scores.
6. Do the same for Bo, but before you score, open Gases, press **Declare a tie** and give any reason. Then go back to **Proposals**.
7. Sign out, and sign in as yourself. At Ryugu's **Decision**, press **Lock the scores** and confirm. It says "1 clear winner. 2 proposals draw lots for 1 grain."

   | Proposal | Ann | Bo | Range | Outcome |
   |-|-|-|-|-|
   | 1. Salts | 9 | 10 | 9 to 10 | Accepted |
   | 2. Clays | 5 | 7 | 5 to 7 | In the lottery |
   | 3. Gases | 6 | a tie | 6 | In the lottery |
   | 4. Water | 1 | 2 | 1 to 2 | Declined |

8. Press **Draw the lots** and confirm. One of Clays and Gases is now "Won by lot", and the other is "Lost by lot". Open any proposal to see why it landed there, or **Panel** for each reviewer's figures, which give Ann a mean of 5.3 and Bo one of 6.3.

Before the lock, you could have opened a *second look*. Those who scored a disputed proposal, such as Clays, then read each other's scores and notes without names, and can narrow its range with a second score. If a tie comes to light after the lock, a curator *sets the round aside* and starts another.

## Limits
- **A new round starts with no ties.** The app can't tell which proposals are the same, so it carries nothing over from a round that's set aside. That round's Decision screen lists its ties, which all have to be entered again. A curator who has one has to be seated first, and can run the new round until then.
- **A reviewer with a tie can mark the rivals down.** They still score the other proposals. By giving each a 1, they can lift their own from declined into the lottery, and pull a clear winner into it too. The panel only sees that after the lock.
- **Someone with a tie can sometimes tell who gave a score, after the lock.** They aren't shown that, but they do see their proposal's range and how many scores it has. So they can tell if just one reviewer could score it, or if everyone gave it the same.
- **A lone scorer can replace their first score.** In a second look, a proposal that has no score left takes a new one from any reviewer without a tie. So its only scorer can declare a tie, remove it and score again. The history shows the tie, and that it deleted a score.
- **In a second look, one curator can bar another.** Whoever leaves the panel then is barred from ever running that round. So a curator can shut another out by seating them and taking them off. The history shows both steps.
- **A curator's second account can read first scores.** They can invite another address of their own, seat it and give a score. In a second look, that account reads the first scores and notes of each disputed proposal that it scored, and the first account still runs the round.
- **A deleted first score shows whose it was.** If a tie or a removal deletes one during a second look, those who were reading that proposal's first scores see which score and note went, and the history says whose they were.
- **A passing tie deletes everyone's second scores on that proposal.** A reviewer who scored it can declare a tie and remove it. The second scores don't come back, so its range can widen again unless they're given afresh before the lock. The history says how many were deleted.
- **The app can't tell that two rounds lend the same grains.** Both show their awards until a curator sets one aside. Nothing stops a curator who dislikes a draw from running the round again, though the first stays on record.
- **Someone with a tie can still change accounts.** If they disable or rename one of the round's reviewers, its history says so. But an admin with a tie can also disable or demote the curator who runs it, or invite another, and no history shows that.

## What's proved
**The rule.** For any ranges and grains, an accepted proposal wins however the scores fall within those ranges, and a declined one loses. One that could be level at the cutoff is always in the lottery, and a clear winner or loser never is. Awards never outnumber the grains, and none is left over while a proposal goes without.

**Every change that the server can save,** even by code that's added later, keeps the rules in src/rules.stet. These are the main ones:
- Only a curator with no seat, tie or bar in a round runs it. Reviewers score in their own names, and never where they have a tie. Neither side can end the other's entry of a tie while its proposal stands.
- A first score is deleted only for a tie, a removal or a withdrawal, and that proposal's second scores go with it.
- A second look opens once, alters no first score, and keeps each second score within its proposal's first scores.
- The lock saves every proposal's true range, and nothing that the decision rests on changes afterward.
- Lots are drawn once, after the lock, among just the close calls, and the saved seed's lowest tickets win. Setting aside is final, and changes neither the lock nor the draw.
- Every change to a round but a score adds a signed line to its history. No line is edited or removed, unless the round is deleted.

**Today's code** is also proved to do these things:
- It makes each draw's seed from 16 new random bytes.
- It lets each side enter a tie whatever the other has entered, and never removes an account that has a seat, a tie or a bar.
- It sends the decision and the reviewers' figures only to the panel and curators, and only after the lock. The outcomes are right for the locked ranges, and the figures for the scores that count.
- Before the lock, it gives away nobody else's score or note, apart from what a second look shows, when you read a round, give or clear a score, seat a reviewer, open a second look, lock or draw. The reply would be the same if that score or note were different.
- It opens a proposal's scores by name only after the lock, for the panel and curators, and never for someone with a tie to it. Nor do its scores affect the reviewers' figures or counts that such a person is sent.

Only the seven functions that src/main.stet lists can open a saved score. The proofs trust Stet's store, sign-in, random bytes and SHA-256. They don't rule out a panic, which refuses the request, or cover how long a call takes. They take each account for one person, and know only the ties that are on record now. Whoever can read the data folder can read every score.

## What's only tested
- Each proposal in the lottery has the same chance. The panel can work a draw out again from its seed, but has to trust whoever runs the server.
- The server accepts what it should, saves the score that was sent, and explains what it refuses. Generated rounds are compared with a plain model.
- No other reply gives away a sealed score, the order of equal scores doesn't show whose they are, and a stranger can't tell that a round exists.
- A late press doesn't delete something that has changed since it was shown.
- A round's stage, its counts of scores, the order of its decision's list and the words of its history are right.
- The page shows what it should, including the chart and the spreadsheet. High-contrast themes are only tried in Chromium's emulation.

`stet prove --thorough` and `stet test --thorough --scripts` run all of that, along with races, lost replies, crashes and rounds of 300 proposals. The access test notes that it recognizes nothing in `locking/readiness`, whose reply is only numbers, so another test covers that.

## Where things are
- share/cutoff.stet is the rule, and src/lottery.stet is the draw.
- src/state.stet is the saved data, and src/rules.stet is what every change has to follow. src/access.stet says who may see and do what, and src/routes.stet lists the files whose queries and mutations the page calls.
- site/src/ is the page, which starts in app.stet. `stet run --watch` serves it at port 8081 and follows your edits, so change an invitation's link to that port. That command and `stet test` need Node 22.15 or later.
- AGENTS.md says what to look out for when you change the code.

The page uses Stet's look, data tables, dialogs, menus, toasts, MultiSelect and range slider. It leaves two parts where they might have fitted. A round's tabs are links and not widgets/tabs, so that each has an address. The range chart isn't an extra/data_table, since it's one drawing on a shared scale, and its order is part of what it says. Nor are the reviewers' figures, which are added to the rows of the Panel screen's list, and keep its order.

## Putting it online
Stet's pages are experimental, and `stet doc KNOWN.pages` lists their known bugs. An earlier release may refuse this one's data, so take a backup before you upgrade.

What an earlier release saved stands as it is. Its ties keep their sides and reasons, its removals from a panel bar nobody, and its lock or draw may be by a curator who couldn't run the round today. The server won't start on a lock or a draw that doesn't add up, or on a score that has a tie. It doesn't check older ranges against their scores, or older draws against their seeds.

For a hosting service, run `stet release --verify --target x86_64-linux-gnu` and then `stet deploy docker`, which adds a Dockerfile and out/backup. Ship everything in out/, and give it these settings. `stet doc DEPLOY BACKUPS` has the rest.
- HOST=0.0.0.0 serves other machines, and PORT is 8080 by default. HOSTS lists the names that people call it by, separated by commas, such as notes.example.com or a router's nas.lan or nas.fritz.box. The server refuses any other, apart from an address or a local name such as localhost.
- STET_BEHIND_PROXY=https says that a proxy in front of it handles TLS. With no proxy, as on a local network, set it to `none`. Passwords and cookies then travel unencrypted.
- DATA is the folder that it saves in, which has to be on a disk that lasts. After the first start, set DATA_THERE=1, so that it won't start empty if that disk is missing. Back it up with `out/backup --from FOLDER --to NEW_FOLDER`, and never with cp.
- ADMIN_EMAIL and ADMIN_PASSWORD add an admin. Use an address that's yours, since its mail can reset the password. If no admin can sign in, a new address adds another.
- SMTP is the mail relay's HOST:PORT, and SMTP_LOGIN is user:password@HOST if it needs a login. MAIL_FROM is the sender's address, and SITE_URL is where a mail's links lead.
