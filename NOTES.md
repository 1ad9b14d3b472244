# Notes

There are no open questions. SPEC.md has the owner's brief, and README.md has the limits that they've accepted.

## Rules that always hold

### Who may see and do what
| Person | May see | May do |
|-|-|-|
| A visitor | Nothing | Sign in, or join as a reader |
| A reader | Prices, charts, approved and retired measurements, renames, who borrows from whom, which measures are seasonal, and what's missing | Change their own password |
| A collector | The same, and their own unapproved measurements | Also record prices and measurements, correct or delete their own prices, and correct or withdraw their own unapproved measurements |
| A supervisor | All of that, everyone's unapproved measurements, and the accounts | Also approve, send back and retire measurements, discard one that's sent back, delete any price, say who borrows from whom and which measures are seasonal, keep the lists of markets, crops and measures, give out roles, and change anyone's name, their own too |

1. Nobody sees or does more than this table gives them. Joining or being invited sets the name that a person starts with.
2. Only supervisors see other people's email addresses. Two people may share a name, so a supervisor sees the collector's address on each unapproved measurement.

### Measurements
3. A measurement counts only once a supervisor has approved it. Nobody can then change or delete it. A supervisor can retire it, with a reason, and it then stops counting for good, and stays on record.
4. One that's sent back can't be approved until its collector sends it again. Nobody can reword or remove a remark on it, and only its collector and the supervisors see one. Its remarks go when it's approved, withdrawn or discarded.
5. What's approved is just what the collector sent, and just what the supervisor saw, with every remark on it. So after someone else's change, an open Waiting screen stops the first press that would approve it, and says why. That press approves nothing, and the supervisor can press again.
   - A card's own Approve is stopped if someone else has corrected it, sent it back or sent it again since the card appeared. One that arrived while the screen was open, and hasn't changed, needs no warning.
   - The button, "Approve the 68 that agree", is stopped if someone else has changed which ones agree, or their figures or remarks, since the screen was opened. A new measurement only stops it if it agrees. The supervisor's own decisions on that screen don't, but one in another tab may.
   - The card and the button each give their own warning. Neither time passing nor a decision about another measurement cancels one. Reloading the screen, or coming back to it from another, opens it afresh.
   - A change that the screen has shown is warned of even if it's undone. One that's undone before the screen has had it, as while its tab is hidden, needs no warning.
6. A waiting measurement agrees if its own market has a figure beside it, it isn't flagged, and it isn't marked "Sent again unchanged". One that's sent back isn't waiting, and a chain isn't a figure.
7. A press of the button approves every one that agrees, and never one that doesn't, judged against the figures from before the press. It's never left half done, even if the server stops in the middle of it.

### Prices per kilogram
These are about the measurements that count for the price's day. See "Seasons".

8. A weight measured for one crop is never applied to another. Nor is a count, such as tins to a sack.
9. A chain of local measurements always outranks one with a borrowed figure, however long it is. Apart from that, the shortest chain is used, and fewer borrowed figures only break a tie.
10. A market only borrows from the markets that a supervisor has named for it. Borrowing goes one way, and a market never lends what it has borrowed.
11. If there's a chain, the app finds it. If there's none, it shows no price per kilogram, and names what's missing.

### Seasons
12. A seasonal setting is for one crop's measure in every market, and says how many days its measurements are good for, from 0 to 180. Making, changing or removing one changes no measurement, and no other crop's price.
13. A weighing or a count is seasonal if either of its measures is, for its crop. If both are, the fewer days apply. It's good for a price if it was measured at most that many days before or after the price's day. Local or borrowed, it has no effect on any other price.
14. Among one market's good, approved, unretired measurements of the same thing, only those of the day nearest the price's count. Of two days equally near, the earlier wins. Nearness never chooses between markets or chains, and measurements that aren't seasonal count for every day.

### Records
15. Nobody records a price or a measurement in someone else's name, or for a day that hasn't come.
16. An approval, a "sent back" remark, a retirement, a permission to borrow or a seasonal setting bears the name of the supervisor who made it, and the time that they did.
17. A market, crop or measure can't be removed while it's in use, even if that's only by a seasonal setting or a remark.
18. No market, crop or measure changes its name without a record of the old name, the new one, the supervisor and the time. Nobody can change or remove that, except that removing an unused entry takes its renames with it.

## Other rules that a user would notice

### Recording
- Prices are in cedis, from 0.01 to 1,000,000. A measurement is from 0.001 to 10,000. Days are Ghana's, which are UTC's, from the year 2000 on.
- A form for a new record starts from the last one's market, crop, measure and day, until midnight or a reload.
- A new record that's typed and not sent stays on the device, for that account alone, until it's sent or discarded. If the form would now start from something else, as it does after midnight, "Continue here" brings it back with its own market, crop, measure and day.

### Waiting
- A waiting measurement is set beside each market's figure for the day that it was measured. It's flagged if it's 15% or more from its own market's.
- If a weighing's own market has no such figure, but a price of that market, crop, measure and day would have a local chain, its card gives that chain's weight, and doesn't say that no market has a figure. It's flagged if it's 15% or more from that. A count isn't set beside a chain.
- A measurement's remarks are shown oldest first, each with its supervisor, its day and what the measurement said then, by the names that its market, crop and measures had then.
- A waiting measurement is marked "Sent again unchanged" if everything but its note is as it was when last sent back, even if it was something else in between. Its own card can still approve it.

### Working out a price
- A market's measurements of the same thing that count for a price are averaged into one figure. Those of different markets never are.
- A count works in both directions: if a sack holds 40 tins and weighs 100 kg, a tin weighs 2.5 kg. Counts that were written opposite ways round are averaged the way round that the first of them to be sent in was written.
- If chains tie on length and on borrowed figures, the one whose first step has the most measurements is used, then the one whose first step was measured last, and then the one whose first step was sent in first. The rest of the chain is chosen in the same way. Only the measurements that count for the price are looked at.
- Sums are exact. A price per kilogram is rounded once, to the nearest pesewa, with halves going up.
- One of over a billion cedis isn't given. It has a chain, so it's never called missing. It's "Check weight" in the table, in the table's filter, among a collector's latest prices and beside the bars, and "check weight" in the download. Its own screen says to check the measurements.
- A price's working lists only the measurements that counted. A seasonal step says how many days before or after the price it was measured.
- A missing price's advice is for its own day: what to weigh, who could lend, and whether waiting measurements would do. For each seasonal measure that it says to weigh, it gives the first and last day on which a weighing would be good, and says if they have passed.
- The Missing screen has one entry for a market, crop and measure. It counts only the prices with no chain, gives their first and last day, and has the advice for the last.

### Charts and tables
- A market's price for a day is the average of that day's prices per kilogram. It's marked as borrowed if any of them is.
- A market's bar shows its latest day, in the chosen period, that has a price per kilogram. Beside it, a measure is "not weighed" only if its newest price in the period is missing.
- A crop's Cheapest and Dearest are two of its bars. Each gives its day, and says "Borrowed" if its bar is. If the two days differ, Difference says "on different days".
- Picking a market under the chart over time lists its figures, newest first.
- A search of the approved measurements looks at each one's market, crop, collector and note, and at its amount and both its units as they're shown. It leaves out "holds", "weighs" and the "1" that each begins with.
- A table's search, filters and order are refused if they come to over 20,000 bytes, which is about 500 ticked boxes.

### Settings
- Prices follow a change to a seasonal setting at once, past ones too. A crop's measure that's already seasonal can't be made so again, but only changed. A setting shows who last set it, and when, and saving the same days again counts as setting it.
- A seasonal measurement's screen suggests retiring it only if it's wrong, and says that an old one still serves the prices of its own time. That goes by the settings as they are now. Any other's suggests it for one that's out of date too.
- Two names in one list can't differ only in capitals, spacing or invisible characters, and a name can't have nothing else. Control characters and the blank Braille character count as invisible. A book that already has such names keeps them until they're renamed or removed.
- A rename changes no price per kilogram. Saving the same name again isn't a rename, even with spare spaces. Changing a capital is.
- The Lists screen shows each entry's renames, oldest first. A measurement shows those of its market, its crop and its measures that were made on or after the day it was measured: while it's unapproved, on its own screen, and in a price's working.
