# Market Measures

A price book for Ghana's food markets. Collectors record prices by the tin, heap or sack, and measure what those weigh or hold. A supervisor approves the measurements, and says which market may borrow from which. The app follows the shortest chain of measurements to a price per kilogram, shows the weighings behind it, and charts each crop across the markets. Where there's no chain, it names what's missing.

NOTES.md has the rules, and the questions that the brief left open.

## Starting it

    stet build
    SMTP=log ADMIN_EMAIL=you@example.com ADMIN_PASSWORD=… tmp/main    # then open http://127.0.0.1:8080

The two ADMIN settings make the first supervisor, whose password needs at least 8 characters. Sign in, and in Settings list your markets, crops and measures, or start with Ghana's usual ones. Then invite your collectors. Anyone else can join as a reader. Supervisors can demote or disable each other.

Inviting and joining both need mail. With SMTP=log the server prints each mail and doesn't send it, so look in its output for a collector's link or a reader's code. With no SMTP at all, it refuses both. Started like this, it serves only your own machine. For other machines and real mail, see "Putting it online".

## What's proved, and what's tested

**Proved for every change to the data** (src/state.stet and src/rules.stet):
- Only a supervisor approves a measurement, and what's approved is just what its collector sent.
- An approved measurement is never changed or deleted, except that a supervisor can retire it, once.
- Only its collector writes a price, or the figures of an unapproved measurement. Only they or a supervisor can remove one.
- No price or measurement is recorded for a day that hasn't come.
- Only a supervisor changes the lists, or who may borrow from whom.

**Proved for the chain that's chosen,** whatever has been saved (src/conversion_proofs.stet):
- It leads from the quoted measure to the kilogram.
- Every measurement behind it is approved, isn't retired, and is of the same crop. Each is the market's own, or from a market that it may borrow from.
- If there's any chain, one is found. If there's a local one, the chosen one is local.
- No local chain is shorter than a chosen local one, and no chain at all is shorter than a chosen one that borrows.

These take it for granted that the search ends, and that Stet's store works as it says.

**Partly proved:** apart from the store's rules and index, only one function can open an unapproved measurement, and it does so just for its collector or a supervisor. That no reply gives one away is tested.

**Checked on every change:** a price or a measurement is about a market, a crop and measures that are on the lists, and those can't be removed.

**Only tested:**
- The sums: averaging measurements, multiplying along the chain, rounding, and each day's average.
- How ties between chains are broken. The search is also compared with one that ranks every possible chain.
- That each price is given the chain for its own market, crop and measure, and the advice about what's missing.
- That people can do what they're allowed to, and that a decision is refused if its screen was out of date.
- Accounts and roles, people acting at once, lost replies, restarts and crashes.
- Everything on the page, including where each bar and point is drawn.

## Working on it

    stet run --watch                  # serves it at http://127.0.0.1:8081, and needs Node 22.15
    stet prove --thorough
    stet test --thorough --scripts
    stet accept                       # after a change to the saved types

- src/ is the server. Start with state.stet, which has the data, and access.stet, which says who may do what. A price per kilogram comes from chains.stet, conversion.stet, arithmetic.stet and rates.stet, in that order.
- site/ is the page, which starts in site/src/app.stet. share/ has the types that both sides use.
- src/season.tests has three months of made-up data, for screenshots.
- Prices per kilogram aren't saved, but worked out for each query. With the 21,600 prices in test/large_book.py, the queries that read them all took about a tenth of a second.

The page uses Stet's look, data tables, dialogs, toasts, tabs, menus, tooltips, icons and MultiSelect. The charts are drawn by hand, since this copy of Stet has no part for them. The forms use plain selects in place of the combobox, since the lists are short and a phone's own picker needs no typing.

## Putting it online
For a hosting service, run `stet release --verify --target x86_64-linux-gnu` and then `stet deploy docker`, which adds a Dockerfile and out/backup. Ship everything in out/, and give it these settings. `stet doc DEPLOY BACKUPS` has the rest.
- HOST=0.0.0.0 serves other machines, and PORT is 8080 by default. HOSTS lists the names that people call it by, separated by commas, such as notes.example.com or a router's nas.lan or nas.fritz.box. The server refuses any other, apart from an address or a local name such as localhost.
- STET_BEHIND_PROXY=https says that a proxy in front of it handles TLS. With no proxy, as on a local network, set it to `none`. Passwords and cookies then travel unencrypted.
- DATA is the folder that it saves in, which has to be on a disk that lasts. After the first start, set DATA_THERE=1, so that it won't start empty if that disk is missing. Back it up with `out/backup --from FOLDER --to NEW_FOLDER`, and never with cp.
- ADMIN_EMAIL and ADMIN_PASSWORD add a supervisor. Use an address that's yours, since its mail can reset the password. If no supervisor can sign in, a new address adds another.
- SMTP is the mail relay's HOST:PORT, and SMTP_LOGIN is user:password@HOST if it needs a login. MAIL_FROM is the sender's address, and SITE_URL is where a mail's links lead.
