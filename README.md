# Market Measures

A price book for Ghana's food markets. Collectors record prices by the tin, heap or sack, and measure what those weigh or hold. A supervisor approves the measurements, and says which market may borrow from which. The app follows the shortest chain of measurements to a price per kilogram, shows the weighings behind it, and charts each crop across the markets. Where there's no chain, it names what's missing.

A heap shrinks in the lean season. So in Settings, under Seasons, a supervisor can make a crop's measure seasonal. Each price then uses each market's nearest measurements of it, if they're within so many days.

Most weighings are close to the last. So on the Waiting screen, one button lets a supervisor approve all those that agree with their own market's figure, and leaves the odd ones to be looked at.

A price counts as soon as it's recorded, and only measurements wait for approval. A supervisor's own wait like any other, and they may approve those themselves.

NOTES.md has the rules.

## Starting it

    stet build
    SMTP=log ADMIN_EMAIL=you@example.com ADMIN_PASSWORD=… tmp/main    # then open http://127.0.0.1:8080

The two ADMIN settings make the first supervisor, whose password needs at least 8 characters. Sign in, and in Settings list your markets, crops and measures, or start with Ghana's usual ones. Then invite your collectors. Anyone else can join as a reader. Supervisors can demote or disable each other, and only they can change anyone's name.

Inviting and joining both need mail. With SMTP=log the server prints each mail and doesn't send it, so look in its output for a collector's link or a reader's code. With no SMTP at all, it refuses both. Started like this, it serves only your own machine. For other machines and real mail, see "Putting it online".

## What it can't stop
- **Renaming one crop as another.** Only a person can tell a spelling from another crop, so a supervisor can rename Maize to Yam, and its weighings then count as yam's. The same goes for markets and measures. Each rename is shown on the Lists screen, and on the measurements from that day or before. Any that were made before the app kept them are unknown.
- **Names that only look alike.** A list refuses a name that differs from another only in capitals, spacing or invisible characters. It doesn't catch letters of other alphabets, so "Maize" with a Cyrillic "а" can be listed beside Maize.
- **Starting a measurement again.** One that's withdrawn and typed in anew starts with no remarks.
- **Two people with one name.** Supervisors tell them apart by email address, on the People screen and on unapproved measurements. A change of a person's name shows on all their past work, and no record is kept of it.
- **Wrong weighings that agree.** Repeated weighings, small steps away from the figure, and one that was sent back and corrected by a gram can all agree.
- **A shift that hides behind a supervisor's own approval.** If someone retires a measurement or changes a season just as that approval goes through, it may not stop "Approve the 68 that agree".
- **An old change, when nothing is being approved.** Send back, Discard, Withdraw and the deletes may forget a change after ten minutes, and go through with no warning.
- **A flood of waiting measurements.** There's no limit on them, and some 100,000 can stop the Waiting and Missing lists from loading.
- **A slow list in a large book.** With seasons, 100,000 prices take about three seconds to list.
- **A disabled supervisor's invitations.** They work until they're withdrawn.

## What's proved, and what's tested

These limits go for all the proofs below:
- All but one are about the server. The rest of the page is only tested, and so are signing in and who has which role.
- They say what a change can't do, and not that it goes through. That people can do what they're allowed to is only tested.
- They know a crop, a market, a measure or a person by its id, and not by the name that's shown. See "What it can't stop".
- They take it for granted that Stet's store and libraries work as they say. They say nothing of a call that panics or runs out of memory or time.

**Proved for every change to the data** (src/state.stet and src/rules.stet):
- Only a supervisor approves a measurement, and what's approved is just what its collector sent.
- An approved measurement is never changed or deleted, except that a supervisor can retire it, once.
- Only its collector writes a price, or the figures of an unapproved measurement. Only they or a supervisor can remove one.
- Only a supervisor sends a measurement back. It can't then be approved until its collector, and nobody else, sends it again.
- Until it's approved, withdrawn or discarded, each remark stays as it was, in order, with what the measurement said then.
- An approval, a remark, a retirement, a permission to borrow or a seasonal setting is saved under the account of the supervisor who made it, with the time that they did.
- No price or measurement is recorded for a day that hasn't come.
- Only a supervisor changes the lists, or who may borrow from whom.
- Only a supervisor makes, changes or removes a seasonal setting, and doing so changes no measurement.
- A market, crop or measure only changes its name along with a record of the old name, the new one, the supervisor and the time. No rename is made up or changed, and they only go when their entry does.
- Only a supervisor changes a person's name. All that anyone else can do is set their own first one.

Which renames and remarks each screen shows is only tested.

**Proved about approving** (src/review.stet, src/review_proofs.stet and src/comparison_proofs.stet):
- "Approve the 68 that agree" only works for a supervisor.
- A press that goes through approves every measurement that agreed just before it, and leaves every other as it was.
- One agrees if it's waiting, wasn't sent again unchanged, and is less than 15% from its own market's figure. That figure is the exact average of the market's measurements of the same thing that count on its day. So a weighing that has only a chain beside it never agrees.
- An approval, of one or of many, is refused unless the page sends each one's latest figures and number of remarks. For many, the page sends a SHA-256 fingerprint of them, and two lists are taken never to share one.

That doesn't prove that the supervisor has read those figures, since the Waiting screen updates by itself. So the page stops the first press after someone else's change. It's proved (site/src/changes.stet) that when the page takes in a new list, it notes each new measurement, and each change to another person's waiting one, and drops no such note from before. That a note stops the press, and lasts until it has, is only tested. The page can't note a change that was undone before it had it.

It's only tested that the fingerprint covers every field, that the flags and the numbers shown are right, and that a crash or a disk failure never leaves a press half done.

**Proved about seasons** (src/pool_proofs.stet and src/seasons_proofs.stet):
- Only approved, unretired measurements count. One that isn't seasonal counts for every day.
- A seasonal one is good for a price if it was measured within its setting's days of it. If both its measures have a setting, the fewer days apply.
- Of a market's good measurements of the same thing, just those of the nearest day count. Of two days equally near, the earlier wins.
- A seasonal measurement that's too far from a price's day, in any market, has no effect on its price per kilogram, or on whether it's marked as local, borrowed or missing. Nor has another crop's setting.
- Making, changing or removing a setting changes nothing else that's saved. That crop's prices per kilogram do follow it, past ones too.

That the setting which is saved is the one that was typed is only tested, and so are the days that a working and the advice give.

**Proved for the chain that's chosen,** whatever has been saved (src/conversion_proofs.stet and src/chains.stet):
- It leads from the quoted measure to the kilogram.
- Every measurement behind it counts for the price's day, and is of the same crop. Each is the market's own, or from a market that it may borrow from.
- Each step has all such measurements that one market made between its two units, and none of them twice.
- The search ends. If such measurements make any chain, one is found.
- If there's a local chain, a shortest local one is chosen. If not, a shortest of all is chosen, and none as short borrows less.

**Proved for a price per kilogram** (src/rates.stet and src/arithmetic_proofs.stet):
- It's the quoted price over the weight that the chain for its own market, crop, measure and day gives. That weight is the exact product of each step's average, and the price is rounded once, with halves going up.
- There's no figure just when there's no chain, or it would be over a billion cedis.
- It's marked as borrowed just when another market made one of the measurements behind it.
- The averages and weights that a query remembers never change an answer.

**Proved for what the server sends** (src/workings.stet, src/price_list.stet and src/book_proofs.stet):
- A price's screen, and each row of the table, gets that price's own figure, and whether it's borrowed.
- The screen lists just the measurements behind each step. What it says of each, such as its weight, its collector, its approver and the market that lent it, is only tested.
- A row of the table is "Missing" just when it has no chain, and "Check weight" just when it has a chain but no figure. That the filter and the bars call it the same is only tested.
- Each bar and point is the average of such figures, for one day's prices of that crop in that market. It's marked as borrowed just when one of them is. Finding the period's prices is only tested, and so are that a bar has the latest day, and which measures are "not weighed".

It's only tested that no row, market or day is left out, and that the download writes the rows correctly.

**Proved about unapproved measurements** (src/privacy.stet, src/submissions.stet and src/access.stet):
- They make no difference to any price per kilogram, or to the charts, the tables, the download, the lists, the renames, the borrowing or the seasons.
- Except to check and file it as it's saved, the server only opens one for its collector or a supervisor. Anyone else who looks it up by its id is refused just as if it didn't exist.
- Only a supervisor's Waiting list has other people's measurements, or any email address.
- The count beside Weighings is never more than the user may see.

It's only tested that the Waiting list leaves none out, and that the other replies give nothing away, such as the advice about what's missing and the refusals of changes. Nothing covers how long a reply takes. An id shows when its record was made, and how many others were made before it in that millisecond.

**Checked as it runs:**
- On every change: a price, a measurement or a remark is about a market, a crop and measures that are on the lists, borrowing is between two listed markets, a setting is for a listed crop and measure, and none of those can be removed.
- On every sum: reducing a fraction leaves nothing over. The proof of the sums rests on that.

**Only tested:**
- Against a slow, plain model (src/model.tests), on thousands of drawn books: the other ties between chains, the advice about what's missing and which prices it holds up, the averages, the chain's weight and the flags beside a waiting measurement, which ones the list says agree, and that a price's screen, the table, the download and the charts all agree. The real server's prices, charts, advice and remarks are compared with it too, after drawn approvals, singly and in one go, retirements, corrections, restarts and changes to the borrowing and the seasons.
- That a visitor is refused everything but joining, signing in and resetting a password, and that no other reply gives an email address to anyone but a supervisor.
- That someone else's change isn't approved before a warning, in drawn sittings at the Waiting screen (src/drawn_sittings.tests).
- That a decision is refused if its screen was out of date.
- That a name can't be listed twice with other spacing or invisible characters, and that a book which already has such names still opens (test/blank_names.py).
- That neither a long search nor a backlog of waiting measurements slows the book (test/large_book.py).
- That Book, Prices and Missing each answer within two seconds, with three years of weekly prices and seasonal weighings (test/seasonal_book.py).
- That one press approves three years of weekly weighings, 11,160 of them (test/long_backlog.py).
- Accounts and roles, people acting at once, lost replies, restarts and crashes.
- The rest of the page, including where each bar and point is drawn, the tables' sorting and filters, and that an unsent record is kept under its own day.
- That a book from before renames, earlier remarks and seasons were kept still opens (test/old_book.py). Once it has any of them, the older server won't start on it.
- "Starting it", on the built server, as far as a collector and a reader signing in (test/first_start.py).

## Working on it

    stet run --watch                  # serves it at http://127.0.0.1:8081, and needs Node 22.15
    stet prove --thorough
    stet test --thorough --scripts
    stet accept                       # after a change to the saved types

- src/ is the server. Start with state.stet, which has the data, and access.stet, which says who may do what. A price per kilogram comes from pools.stet, chains.stet, conversion.stet, arithmetic.stet and rates.stet, in that order.
- site/ is the page, which starts in site/src/app.stet. share/ has the types that both sides use.
- src/busy_team.tests has three months of made-up data, for screenshots.
- Prices per kilogram aren't saved, but worked out for each query. With the 21,600 prices in test/large_book.py, the queries that read them all took about a tenth of a second. With 3,600 gaps in 50 more markets, the list of what's missing took a quarter of a second. A crop with a seasonal measure needs a chain for each price, so with the 22,464 in test/seasonal_book.py they took up to half a second.
- Approving the 11,160 in test/long_backlog.py took half a second, and 37,000 took two seconds. Other changes wait meanwhile. With 93,000, the press ran out of a request's memory and approved none.

The page uses Stet's look, data tables, dialogs, toasts, tabs, menus, tooltips, icons and MultiSelect. The charts are drawn by hand, since this copy of Stet has no part for them. The forms use plain selects in place of the combobox, since the lists are short and a phone's own picker needs no typing.

## Putting it online
For a hosting service, run `stet release --verify --target x86_64-linux-gnu` and then `stet deploy docker`, which adds a Dockerfile and out/backup. Ship everything in out/, and give it these settings. `stet doc DEPLOY BACKUPS` has the rest.
- HOST=0.0.0.0 serves other machines, and PORT is 8080 by default. HOSTS lists the names that people call it by, separated by commas, such as notes.example.com or a router's nas.lan or nas.fritz.box. The server refuses any other, apart from an address or a local name such as localhost.
- STET_BEHIND_PROXY=https says that a proxy in front of it handles TLS. With no proxy, as on a local network, set it to `none`. Passwords and cookies then travel unencrypted.
- DATA is the folder that it saves in, which has to be on a disk that lasts. After the first start, set DATA_THERE=1, so that it won't start empty if that disk is missing. Back it up with `out/backup --from FOLDER --to NEW_FOLDER`, and never with cp.
- ADMIN_EMAIL and ADMIN_PASSWORD add a supervisor. Use an address that's yours, since its mail can reset the password. If no supervisor can sign in, a new address adds another.
- SMTP is the mail relay's HOST:PORT, and SMTP_LOGIN is user:password@HOST if it needs a login. MAIL_FROM is the sender's address, and SITE_URL is where a mail's links lead.
