# Reviews

Bugs 1, 3 and 4 below have been fixed, and so have the cases in questions 7 and 8. The owner has settled the other points, which need no change.

## 8 January 2027, at 1a2ebe1

Two bugs, both in when the Waiting screen stops a press. I found no wrong price, lost data or leak.

### What I tried
On the built server, in Chromium and in scenes:
- **The button:** as a visitor, a reader, a collector and a demoted supervisor, from two supervisors at once, with a lost reply, and with notes full of odd characters. I killed the server at ten moments in and after a press of 5,000, and each restart had all of them or none.
- **A Waiting screen left open** while others added, corrected and approved measurements.
- **Input:** the ends of each amount and day, "2,5" and "2,500", double clicks, counts written both ways round, names with Ɛ and Ɔ, a formula in the download, odd table queries and addresses, and joining with an invited address.
- **Size:** with five years of daily prices (262,800), each query took under 4 seconds. With 11,232 waiting, Chromium took 16 seconds to open the screen, and 7 to approve them.

### Bugs
Each starts from the ticket's book: in Ho, a tin of Maize is approved at 2.5 kg, and is 8.00 a kilogram.

**1. A press can approve a figure that was changed after the supervisor read it, with no warning.**
- Input: Ama's weighings of 2.4, 2.6 and 5 kg are waiting, and Esi opens Waiting. Ama corrects the 2.6 to 2.87. Eleven minutes later, on the same screen, Esi sends back the 5 kg. She then presses "Approve the 2 that agree", and confirms.
- Right: none is approved, and she's told why. NOTES.md says so of any change that someone else has made "since the supervisor opened the screen". It's what happens after nine minutes, or if she sends nothing back.
- Seen: "Approved 2 measurements." The 2.87 kg counts, and the price is 7.72. The card had changed to 2.87, but nothing drew her eye to it. Seeing to the odd ones and then pressing is the ordinary way to use this screen.
- Seen in scenes too:
  - A new weighing, in place of the correction, gets through in the same way.
  - So does a correction that's made just as she sends the other back, with no wait at all.
  - So does one card's own Approve, where there's no 15% limit. With 2.4 and 2.6 waiting, Ama changes the 2.6 to 26. Eleven minutes later Esi approves the first and then the second. Neither is stopped, and the price is 1.94. The second card was flagged by then.

**2. A supervisor's own decision stops their press, if they made it in another tab.** This is minor, since pressing again works.
- Input: 2.4, 2.6 and 2.7 kg are waiting, and Esi has Waiting open in two tabs. She approves the 2.7 in one. In the other, she presses "Approve the 2 that agree", and confirms.
- Right: both are approved. NOTES.md says that their own decisions never stop a press.
- Seen, in a scene: none is approved, and she's told that it "has changed since you opened it".

### For the owner to decide
Each follows the rules as they're written, and I saw each happen.
1. **Should the button approve a weighing that a supervisor has objected to?** One of 2.8 kg was sent back as "made up". It agreed again once its collector had changed it to 2.801. It also agreed when withdrawn and typed in anew, and then had no remark. The button's question mentions neither.
2. **Should one collector's repeats all agree?** Fifty identical weighings of 2.87 kg went through in one press, and took the price from 8.00 to 6.99.
3. **Should a seasonal figure be able to drift?** A heap approved at 1 kg went to 1.14, 1.3, 1.49, 1.7 and 1.95 kg in five weekly presses, and none was flagged.
4. **Should there be a limit on waiting measurements?** In a minute, one collector's script sent 93,000 with long notes. The supervisors' Waiting list then failed for lack of memory, as did the press, so they had no way to approve or clear any from the page. At 140,000, the Missing list failed too. The book's bars still loaded.
5. **Should a new weighing that agrees stop a press?** If one arrives while the screen is open, the button's number goes up, and the supervisor confirms that number, but is still refused once. On a day when collectors are sending them in, that could be most presses.
6. **Should a supervisor be able to rename one crop as another?** After Maize was renamed Yam, the download gave maize's price per kilogram as yam's, with no sign of the rename. README.md names this gap.

## 8 January 2027, a second look, at 2b18e44

Two more bugs, both minor. I found no wrong price, lost data or leak. The code is the same as above, so bugs 1 and 2 are still open, and the numbers go on from there.

### What I tried
On the built server, in Chromium and in scenes, mostly away from the button:
- **The record forms:** offline, on a slow line, changed or reloaded after a lost reply, and left overnight. An unsent weighing, and then a link to weigh another crop. French, German and Arabic browsers, in other time zones.
- **Other screens:** Back with a dialog open and after signing out, a double tap on Approve, deleting a price just after correcting it, removing a season while another was added, the lenders' picker, the search, and long names on a phone.
- **Accounts:** two supervisors demoting each other at once, a hundred times. Withdrawn and disabled invitations, ADMIN_EMAIL set to a member's address, and an invitation made while the mail relay was down, which arrived after a restart.
- **The data folder:** a second server on it, and a changed byte or a missing file, each of which stops it from starting. With a file cut short, it starts with what's left and says so in its log.
- **Size:** a chain of 60 steps, 1,500 counts written the other way round from the first, and the books in question 11.

I couldn't try the Dockerfile or out/backup, since this copy of Stet lacks the tool that makes them.

### Bugs

**3. Searching the approved measurements leaves out rows that show the word.**
- Input: three measurements of Maize are approved: in Wa, "1 tin weighs 2.5 kg" and "1 sack holds 40 tins", and in Ho, "1 tin holds 0.025 sacks". Under Weighings, Approved, search for `tin`, and then for `sack`.
- Right: `tin` finds all three, and `sack` finds both counts. Each row shows the word, and NOTES.md says that a count works in both directions. The table has no filter by measure, so this is how a supervisor would look for every measurement of a tin.
- Seen: `tin` leaves out "1 sack holds 40 tins", and `sack` leaves out "1 tin holds 0.025 sacks". `40 tins` gives "No results". Nothing says that the second measure isn't searched.

**4. A list can have two names that look the same.** Only a supervisor can do it, and hardly by accident.
- Input: with Maize on the list, add a crop that's "Maize" followed by U+2800, the blank Braille character.
- Right: it's refused, as it is with U+200B. NOTES.md says that two names can't differ only in invisible characters.
- Seen: it's added, and the Lists screen shows "Maize" twice. The control character U+0001 is accepted too, though Chromium draws a box for that.

### For the owner to decide
I saw each of these happen, and no rule is against any.

7. **Should a weighing be set beside what the market's chain already gives?** In Wa a sack holds 40 tins of 2.5 kg, so it's 100 kg. A weighing of a sack was sent in as 10 kg. Its card had no flag, and said "No market has an approved figure for this yet." Once approved it was the shortest chain, and an 800.00 sack went from 8.00 to 80.00 a kilogram.
8. **Should "Cheapest" and "Dearest" compare different days?** Tomato's screen said "Cheapest GH₵4.00 Tamale", with no date or mark. That was a borrowed figure from 12 October, when Ho was at 3.00. The others were January's, at 12.00 and 13.00. Only the bars below gave the days.
9. **Should sending yesterday's unsent record put the next forms under yesterday?** On the morning of the 9th, Ama pressed "Continue here" on a price of the 8th, and sent it. Three hours later her form still started from the 8th. The Day field is the only sign of it.
10. **Should ending a permission to borrow ask first?** Esi typed "Kej" among Tamale's lenders, and pressed Backspace four times. The fourth ended its borrowing from Wa, with no question and no record, and its price of 8.00 became Missing.
11. **How large does a book with seasons have to get?** Each crop had a seasonal heap that was weighed weekly, and every market could borrow from every other. With 105,000 prices, which is a year of four measures daily, the Prices table, Missing and the download each took 3 seconds. With 420,000 they took 15 or 16, and an open Prices screen often said that it "couldn't be brought up to date". The 90-day Book stayed under a second.
12. **Should disabling a supervisor end the invitations that they sent?** Yaw invited a new address as a supervisor, and Esi then disabled him. The link still worked, and made a new supervisor. The People screen lists an invitation, but not who sent it.
