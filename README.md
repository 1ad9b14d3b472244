# Market Measures

Market Measures is a price book for Ghana's food markets. Food there sells by the tin, heap or sack, and those hold different amounts from place to place, so the quoted prices can't be compared. This web app turns each one into a price per kilogram, shows the weighings behind it, and charts each crop across the markets.

Collectors record prices, and measure what a tin weighs or how many tins fill a sack. A price counts at once, but a measurement waits until a supervisor approves it. Supervisors also say which market may borrow measurements from which. The app follows the shortest chain of measurements from the quoted measure to the kilogram, and always prefers a market's own. Where there's no chain, it names what's missing.

NOTES.md has the rules in full.

## A first price per kilogram

In this folder, build the server and start it. The first build takes a few minutes.

    stet build
    SMTP=log ADMIN_EMAIL=you@example.com ADMIN_PASSWORD=a-password tmp/main

It saves the book in the folder data/, and serves only your own machine. The two ADMIN settings make the first supervisor. For a real book, use your own address, and a password of at least 8 characters.

1. Open http://127.0.0.1:8080, and sign in as `you@example.com` with the password `a-password`.
2. Open **Settings**, and press **Start with Ghana's usual ones**. That lists some markets, crops and measures.
3. Open **Record**. Choose the market Ho, the crop Maize and the measure tin. Enter a price of `20`, and press **Record price**. It's marked "Missing", since nobody has weighed a tin yet.
4. Choose **A measurement**, which starts from the same tin. Enter `2.4` kilograms, and press **Send for approval**. Then send `2.6` in the same way.
5. Open **Weighings**, and press **Approve** on each of the two. A supervisor's own measurements wait like any other, and they may approve them.
6. Open **Prices**, and choose **Maize**. The screen shows GH₵20.00 ÷ 2.5 kg = **GH₵8.00** per kilogram. Below that are the two weighings, of 2.4 and 2.6 kg, each with who measured it and who approved it.

## Going further

- **Add people.** In Settings, under People, invite your collectors. Anyone else can join as a reader. Supervisors can demote or disable each other. Inviting and joining both need mail. With SMTP=log the server prints each mail and doesn't send it, so look in its output for a collector's link or a reader's code. With no SMTP at all, it refuses both.
- **Allow for the seasons.** A heap shrinks in the lean season. So in Settings, under Seasons, a supervisor can make a crop's measure seasonal. Each price then uses each market's nearest measurements of it, if they're within so many days.
- **Approve many at once.** Most weighings are close to the last. So on the Waiting screen, one button approves all those that agree with their own market's figure, and leaves the odd ones to be looked at.

## What it can't stop
- **Renaming one crop as another.** Only a person can tell a spelling from another crop, so a supervisor can rename Maize to Yam, and its weighings then count as yam's. The same goes for markets and measures. Each rename is shown on the Lists screen, and on the measurements from that day or before. Any that were made before the app kept them are unknown.
- **Names that only look alike.** A list refuses a name that differs from another only in capitals, spacing or invisible characters. It doesn't catch letters of other alphabets, so "Maize" with a Cyrillic "а" can be listed beside Maize.
- **Starting a measurement again.** One that's withdrawn and typed in anew starts with no remarks.
- **Two people with one name.** Supervisors tell them apart by email address, on the People screen and on unapproved measurements. A change of a person's name shows on all their past work, and no record is kept of it.
- **Wrong weighings that agree.** Repeated weighings, small steps away from the figure, and one that was sent back and corrected by a gram can all agree.
- **A shift that hides behind a supervisor's own approval.** If someone retires a measurement or changes a season just as that approval goes through, it may not stop "Approve the 68 that agree".
- **An old change, when nothing is being approved.** Send back, Discard, Withdraw and the deletes may forget a change after ten minutes, and go through with no warning.
- **A flood of waiting measurements.** There's no limit on them, and some 100,000 can stop the Waiting and Missing lists from loading.
- **A slow list in a large book.** With seasons, 100,000 prices take about three seconds to list.
- **A disabled supervisor's invitations.** They work until they're withdrawn.

## What's proved, and what's tested

`stet prove` shows that the following hold for every input.

- **Only approved measurements count.** Only a supervisor approves one, and what's approved is just what its collector sent. It's never changed or deleted afterwards, except that a supervisor can retire it. An unapproved one makes no difference to any price per kilogram, to the charts or to the two tables, and the Waiting list only has it for its collector and the supervisors.
- **Each record keeps its author.** Only its collector writes a price or an unapproved measurement. Only a supervisor changes the lists, the borrowing, the seasons or a name that a person already has. No entry on a list is renamed without a record, and a remark stays as it is while its measurement is unapproved.
- **The right chain is chosen.** It uses only the price's own crop, and only its own market or those that it may borrow from. If there's such a chain, one is found. A local one always wins, and otherwise the shortest does.
- **The seasons are kept apart.** Of a market's seasonal measurements of one thing, just those of the nearest day count, and only if that's within the setting's days of the price.
- **The sum is exact.** A price per kilogram is the quoted price over that chain's weight, rounded once, and is given unless it's over a billion cedis. It's marked as borrowed just when another market made one of its measurements. The server sends that figure for the price's screen and its row in the table, and the screen gets just the measurements behind it. Each bar and point is an average of such figures, for one day in one market.
- **The button approves just those that agree.** One agrees if it's waiting, wasn't sent again unchanged, and is less than 15% from its own market's figure. Any approval is refused unless the page sends the latest figures and number of remarks. For the button it sends a SHA-256 fingerprint, and two lists are taken never to share one.

Those proofs are about the server. They don't say that a permitted change goes through, or cover a call that panics or runs out of memory or time. They know things by id and not by name, and they trust Stet's store and libraries. The sums also rest on a check, made on every call, that reducing a fraction leaves nothing over. Every change is checked to keep what's in use on its list.

One proof is about the page: when the Waiting screen takes in a new list, it notes each new measurement, and each change to another person's waiting one. That a note then stops a press is only tested.

Everything else is only tested. That includes:

- signing in, who has which role, and that the other replies give away no email address or unapproved measurement. Nothing covers what a reply's timing or a record's id gives away.
- the other ties between chains, the advice about what's missing, the flags, and the download. These are compared with a slow, plain model (src/model.tests) on drawn books.
- that no row, market or day is left out, that a chart has its period's prices, that the fingerprint covers every field, and all that the page shows.
- people acting at once, lost replies, restarts and crashes, and that a press is never left half done.
- the example above, speed with three years of records, and opening books that older servers saved. Once a book has a rename, an earlier remark or a season, a server from before those won't start on it.

## Working on it

    stet run --watch                  # serves it at http://127.0.0.1:8081, and needs Node 22.15
    stet prove --thorough
    stet test --thorough --scripts
    stet accept                       # after a change to the saved types

- src/ is the server. Start with state.stet, which has the data, and access.stet, which says who may do what. A price per kilogram comes from pools.stet, chains.stet, conversion.stet, arithmetic.stet and rates.stet, in that order.
- site/ is the page, which starts in site/src/app.stet. share/ has the types that both sides use.
- Each claim is beside the code that it's about, or in src/*_proofs.stet. The rules for every change are in src/state.stet and src/rules.stet, and those for unapproved measurements in src/privacy.stet.
- The scenes are in src/*.tests, and the scripts in test/ run the built server.
- src/busy_team.tests has three months of made-up data, for screenshots.
- Prices per kilogram aren't saved, but worked out for each query. With the 21,600 prices in test/large_book.py, the queries that read them all took about a tenth of a second. With 3,600 gaps in 50 more markets, the list of what's missing took a quarter of a second. A crop with a seasonal measure needs a chain for each price, so with the 22,464 in test/seasonal_book.py they took up to half a second.
- Approving the 11,160 in test/long_backlog.py took half a second, and 37,000 took two seconds. Other changes wait meanwhile. With 93,000, the press ran out of a request's memory and approved none.

The page uses Stet's look, data tables, dialogs, toasts, tabs, menus, tooltips, icons and MultiSelect. The charts are drawn by hand, since this copy of Stet has no part for them. The forms use plain selects in place of the combobox, since the lists are short and a phone's own picker needs no typing.

## Putting it online
For a hosting service, run `stet release --verify --target x86_64-linux-gnu` and then `stet deploy docker`, which adds a Dockerfile and out/backup. Ship everything in out/, and give it these settings. `stet doc DEPLOY BACKUPS` has the rest.
- HOST=0.0.0.0 serves other machines, and PORT is 8080 by default. HOSTS lists the names that people call it by, separated by commas, such as notes.example.com or a router's nas.lan or nas.fritz.box. The server refuses any other, apart from an address or a local name such as localhost.
- STET_BEHIND_PROXY=https says that a proxy in front of it handles TLS. With no proxy, as on a local network, set it to `none`. Passwords and cookies then travel unencrypted.
- DATA is the folder that it saves in, which has to be on a disk that lasts. After the first start, set DATA_THERE=1, so that it won't start empty if that disk is missing. Back it up with `out/backup --from FOLDER --to NEW_FOLDER`, and never with cp.
- ADMIN_EMAIL and ADMIN_PASSWORD add a supervisor. Use an address that's yours, since its mail can reset the password. If no supervisor can sign in, a new address adds another.
- SMTP is the mail relay's HOST:PORT, and SMTP_LOGIN is user:password@HOST if it needs a login. MAIL_FROM is the sender's address, and SITE_URL is where a mail's links lead.
