# Market Measures

A price book for Ghana's food markets. Collectors record prices by the tin, heap or sack, and measure what those weigh or hold. A supervisor approves the measurements, and says which market may borrow from which. The app follows the shortest chain of measurements to a price per kilogram, shows the weighings behind it, and charts each crop across the markets. Where there's no chain, it names what's missing.

A heap shrinks in the lean season. So in Settings, under Seasons, a supervisor can make a crop's measure seasonal. Each price then uses each market's nearest measurements of it, if they're within so many days.

Most weighings are close to the last. So on the Waiting screen, one button lets a supervisor approve all those that agree with their own market's figure, and leaves the odd ones to be looked at.

NOTES.md has the rules, and the questions that are still open.

## Starting it

    stet build
    SMTP=log ADMIN_EMAIL=you@example.com ADMIN_PASSWORD=… tmp/main    # then open http://127.0.0.1:8080

The two ADMIN settings make the first supervisor, whose password needs at least 8 characters. Sign in, and in Settings list your markets, crops and measures, or start with Ghana's usual ones. Then invite your collectors. Anyone else can join as a reader. Supervisors can demote or disable each other, and only they can change anyone's name.

Inviting and joining both need mail. With SMTP=log the server prints each mail and doesn't send it, so look in its output for a collector's link or a reader's code. With no SMTP at all, it refuses both. Started like this, it serves only your own machine. For other machines and real mail, see "Putting it online".

## What it can't stop
- **Renaming one crop as another.** Only a person can tell a spelling from another crop, so a supervisor can rename Maize to Yam, and its weighings then count as yam's. The same goes for markets and measures. Each rename is shown on the Lists screen, and on the measurements from that day or before. Any that were made before the app kept them are unknown.
- **Starting a measurement again.** One that's withdrawn and typed in anew starts with no remarks.
- **Two people with one name.** Supervisors tell them apart by email address, on the People screen and on unapproved measurements. A change of a person's name shows on all their past work, and no record is kept of it.

## What's proved, and what's tested

**Proved for every change to the data** (src/state.stet and src/rules.stet):
- Only a supervisor approves a measurement, and what's approved is just what its collector sent.
- An approved measurement is never changed or deleted, except that a supervisor can retire it, once.
- Only its collector writes a price, or the figures of an unapproved measurement. Only they or a supervisor can remove one.
- Only a supervisor sends a measurement back. It can't then be approved until its collector, and nobody else, sends it again.
- Until it's approved, withdrawn or discarded, each remark stays as it was, in order, with what the measurement said then.
- An approval, a remark, a retirement, a permission to borrow or a seasonal setting is saved under the account of the supervisor who made it, with the time that they did.
- No price or measurement is recorded for a day that hasn't come.
- Only a supervisor changes the lists, or who may borrow from whom.
- Only a supervisor makes, changes or removes a seasonal setting, and doing so changes no measurement.
- A market, crop or measure only changes its name along with a record of the old name, the new one, the supervisor and the time. No rename is made up or changed, and they only go when their entry does.
- Only a supervisor changes a person's name. All that anyone else can do is set their own first one.

A server that refused everything would keep those too. That people can do what they're allowed to is tested, and so is which renames and remarks each screen shows.

The proofs know a crop, a market, a measure or a person by its id, and not by the name that's shown. See "What it can't stop".

**Proved for an approval** (src/review.stet): it only goes through if it gives the measurement's figures and its number of remarks as they now are. That the page sends the ones on its screen is only tested.

**Proved for approving those that agree** (src/review.stet, src/review_proofs.stet and src/comparison_proofs.stet):
- Only a supervisor's press goes through.
- One that does approves every measurement that agreed before it, and leaves every other as it was. To agree, it has to be waiting, not sent again unchanged, and less than 15% from the exact average of its own market's measurements of the same thing that count on its day.
- It only goes through if it gives the fingerprint of a list that has each one's figures and number of remarks as they now are. A fingerprint is a SHA-256 digest, and two lists are taken never to share one.

That the fingerprint covers every field, and that the page makes it from what's on its screen, are only tested. So are the numbers on the button and in the answer, and that the flags on the cards match. A press is one change to the store, which saves all of it or none. That's tested with crashes and disk failures.

**Proved about seasons** (src/pool_proofs.stet and src/seasons_proofs.stet):
- A seasonal measurement counts for a price just when it's approved, unretired and within the days of each of its measures' settings, and its market has no such measurement of the same thing that's nearer, or as near and earlier. Any other approved, unretired one counts for every day.
- Adding, changing or taking away measurements that are too far from a price's day, in any market, changes neither its figure nor its mark. Nor do the settings of any other crop.
- Making, changing or removing a setting changes nothing else in the book.

That the setting which is saved is the one that was typed is only tested, and so are the days that a working and the advice give.

**Proved for the chain that's chosen,** whatever has been saved (src/conversion_proofs.stet and src/chains.stet):
- It leads from the quoted measure to the kilogram.
- Every measurement behind it counts for the price's day, and is of the same crop. Each is the market's own, or from a market that it may borrow from.
- Each step has all such measurements that one market made between its two units, and none of them twice.
- The search ends. If such measurements make any chain, one is found. If there's a local one, the chosen one is local.
- No local chain is shorter than a chosen local one. If the chosen one borrows, no chain at all is shorter, or is as short and borrows less.

**Proved for a price per kilogram** (src/rates.stet and src/arithmetic_proofs.stet):
- It's the quoted price over the weight that the chain for its own market, crop, measure and day gives. That weight is the exact product of each step's average, and the price is rounded once, with halves going up.
- There's no figure just when there's no chain, or it would be over a billion cedis.
- It's marked as borrowed just when another market made one of the measurements behind it.
- The averages and weights that a query remembers never change an answer.

**Proved for what the server sends** (src/workings.stet, src/price_list.stet and src/book_proofs.stet):
- A price's screen, and each row of the table, is sent that price's own figure and mark. The screen is sent just the measurements behind each step.
- A row of the table is "Missing" just when it has no chain, and "Check weight" just when it has a chain but no figure. That the filter and the bars call it the same is only tested.
- Each bar and point is the average of such figures, for one day's prices of that crop in that market. It's marked as borrowed just when one of them is. Finding the period's prices is only tested, and so are that a bar has the latest day, and which measures are "not weighed".

These stop at the reply. That no row, market or day is left out of it, the words for each weight, and writing the rows as CSV are only tested.

**Proved about unapproved measurements** (src/privacy.stet, src/submissions.stet and src/access.stet):
- They make no difference to any price per kilogram, or to the charts, the tables, the download, the lists, the renames, the borrowing or the seasons.
- The list of waiting measurements has none but the user's own, unless they're a supervisor, and the count beside Weighings is never more than that list has. For anyone else, looking up another's by its id is refused just as if it didn't exist.
- That list, which is where remarks are shown, only has email addresses for a supervisor. Both are proved of the reply that's sent.
- Apart from the store's rules and index, only one function can open one, and it does so just for its collector or a supervisor.

That the other replies give nothing away, such as the advice about what's missing and the refusals of changes, is only tested. Nothing covers how long a reply takes. An id shows when its record was made, and how many others were made before it in that millisecond.

All the proofs take it for granted that Stet's store and libraries work as they say. They say nothing of a call that panics or runs out of memory or time.

**Checked as it runs:**
- On every change: a price, a measurement or a remark is about a market, a crop and measures that are on the lists, borrowing is between two listed markets, a setting is for a listed crop and measure, and none of those can be removed.
- On every sum: reducing a fraction leaves nothing over. The proof of the sums rests on that.

**Only tested:**
- Against a slow, plain model (src/model.tests), on thousands of drawn books: the other ties between chains, the advice about what's missing and which prices it holds up, the averages and flags beside a waiting measurement, which ones the list says agree, and that a price's screen, the table, the download and the charts all agree. The real server's prices, charts, advice and remarks are compared with it too, after drawn approvals, singly and in one go, retirements, corrections, restarts and changes to the borrowing and the seasons.
- That a visitor is refused everything but joining, signing in and resetting a password, and that no other reply gives an email address to anyone but a supervisor.
- That a decision is refused if its screen was out of date, and that a name can't be listed twice with other spacing.
- That neither a long search nor a backlog of waiting measurements slows the book (test/large_book.py).
- That Book, Prices and Missing each answer within two seconds, with three years of weekly prices and seasonal weighings (test/seasonal_book.py).
- That one press approves three years of weekly weighings, 11,160 of them (test/long_backlog.py).
- Accounts and roles, people acting at once, lost replies, restarts and crashes.
- Everything on the page, including where each bar and point is drawn, the tables' sorting and filters, and that an unsent record is kept under its own day.
- That a book from before renames, earlier remarks and seasons were kept still opens (test/old_book.py). Once it has any of them, the older server won't start on it.
- "Starting it", on the built server, as far as a collector and a reader signing in (test/first_start.py).

## Working on it

    stet run --watch                  # serves it at http://127.0.0.1:8081, and needs Node 22.15
    stet prove --thorough
    stet test --thorough --scripts
    stet accept                       # after a change to the saved types

- src/ is the server. Start with state.stet, which has the data, and access.stet, which says who may do what. A price per kilogram comes from pools.stet, chains.stet, conversion.stet, arithmetic.stet and rates.stet, in that order.
- site/ is the page, which starts in site/src/app.stet. share/ has the types that both sides use.
- src/busy_team.tests has three months of made-up data, for screenshots.
- Prices per kilogram aren't saved, but worked out for each query. With the 21,600 prices in test/large_book.py, the queries that read them all took about a tenth of a second. With 3,600 gaps in 50 more markets, the list of what's missing took a quarter of a second. A crop with a seasonal measure needs a chain for each price, so with the 22,464 in test/seasonal_book.py they took up to half a second.
- Approving the 11,160 in test/long_backlog.py took half a second, and 37,000 took two seconds. Other changes wait meanwhile. With 93,000, the press ran out of a request's memory and approved none.

The page uses Stet's look, data tables, dialogs, toasts, tabs, menus, tooltips, icons and MultiSelect. The charts are drawn by hand, since this copy of Stet has no part for them. The forms use plain selects in place of the combobox, since the lists are short and a phone's own picker needs no typing.

## Putting it online
For a hosting service, run `stet release --verify --target x86_64-linux-gnu` and then `stet deploy docker`, which adds a Dockerfile and out/backup. Ship everything in out/, and give it these settings. `stet doc DEPLOY BACKUPS` has the rest.
- HOST=0.0.0.0 serves other machines, and PORT is 8080 by default. HOSTS lists the names that people call it by, separated by commas, such as notes.example.com or a router's nas.lan or nas.fritz.box. The server refuses any other, apart from an address or a local name such as localhost.
- STET_BEHIND_PROXY=https says that a proxy in front of it handles TLS. With no proxy, as on a local network, set it to `none`. Passwords and cookies then travel unencrypted.
- DATA is the folder that it saves in, which has to be on a disk that lasts. After the first start, set DATA_THERE=1, so that it won't start empty if that disk is missing. Back it up with `out/backup --from FOLDER --to NEW_FOLDER`, and never with cp.
- ADMIN_EMAIL and ADMIN_PASSWORD add a supervisor. Use an address that's yours, since its mail can reset the password. If no supervisor can sign in, a new address adds another.
- SMTP is the mail relay's HOST:PORT, and SMTP_LOGIN is user:password@HOST if it needs a login. MAIL_FROM is the sender's address, and SITE_URL is where a mail's links lead.
