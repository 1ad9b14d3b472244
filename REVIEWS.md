# Reviews

## 8 January 2027, at 1a2ebe1

Two bugs, both in when the Waiting screen stops a press. I found no wrong price, lost data or leak.

### What I tried
On the built server, in Chromium and in scenes:
- **The button:** as a visitor, a reader, a collector and a demoted supervisor, from two supervisors at once, with a lost reply, and with notes full of odd characters. I killed the server at ten moments in and after a press of 5,000, and each restart had all of them or none.
- **A Waiting screen left open** while others added, corrected and approved measurements.
- **Input:** the ends of each amount and day, "2,5" and "2,500", double clicks, counts written both ways round, names with Ɛ and Ɔ, a formula in the download, odd table queries and addresses, and joining with an invited address.
- **Size:** with five years of daily prices (262,800), each query took under 4 seconds. With 11,232 waiting, Chromium took 16 seconds to open the screen, and 7 to approve them.

### Bugs
Each starts from the ticket's book: in Ho, a tin of Maize is approved at 2.5 kg, and is 8.00 a kilogram.

**1. A press can approve a figure that was changed after the supervisor read it, with no warning.**
- Input: Ama's weighings of 2.4, 2.6 and 5 kg are waiting, and Esi opens Waiting. Ama corrects the 2.6 to 2.87. Eleven minutes later, on the same screen, Esi sends back the 5 kg. She then presses "Approve the 2 that agree", and confirms.
- Right: none is approved, and she's told why. NOTES.md says so of any change that someone else has made "since the supervisor opened the screen". It's what happens after nine minutes, or if she sends nothing back.
- Seen: "Approved 2 measurements." The 2.87 kg counts, and the price is 7.72. The card had changed to 2.87, but nothing drew her eye to it. Seeing to the odd ones and then pressing is the ordinary way to use this screen.
- Seen in scenes too:
  - A new weighing, in place of the correction, gets through in the same way.
  - So does a correction that's made just as she sends the other back, with no wait at all.
  - So does one card's own Approve, where there's no 15% limit. With 2.4 and 2.6 waiting, Ama changes the 2.6 to 26. Eleven minutes later Esi approves the first and then the second. Neither is stopped, and the price is 1.94. The second card was flagged by then.

**2. A supervisor's own decision stops their press, if they made it in another tab.** This is minor, since pressing again works.
- Input: 2.4, 2.6 and 2.7 kg are waiting, and Esi has Waiting open in two tabs. She approves the 2.7 in one. In the other, she presses "Approve the 2 that agree", and confirms.
- Right: both are approved. NOTES.md says that their own decisions never stop a press.
- Seen, in a scene: none is approved, and she's told that it "has changed since you opened it".

### For the owner to decide
Each follows the rules as they're written, and I saw each happen.
1. **Should the button approve a weighing that a supervisor has objected to?** One of 2.8 kg was sent back as "made up". It agreed again once its collector had changed it to 2.801. It also agreed when withdrawn and typed in anew, and then had no remark. The button's question mentions neither.
2. **Should one collector's repeats all agree?** Fifty identical weighings of 2.87 kg went through in one press, and took the price from 8.00 to 6.99.
3. **Should a seasonal figure be able to drift?** A heap approved at 1 kg went to 1.14, 1.3, 1.49, 1.7 and 1.95 kg in five weekly presses, and none was flagged.
4. **Should there be a limit on waiting measurements?** In a minute, one collector's script sent 93,000 with long notes. The supervisors' Waiting list then failed for lack of memory, as did the press, so they had no way to approve or clear any from the page. At 140,000, the Missing list failed too. The book's bars still loaded.
5. **Should a new weighing that agrees stop a press?** If one arrives while the screen is open, the button's number goes up, and the supervisor confirms that number, but is still refused once. On a day when collectors are sending them in, that could be most presses.
6. **Should a supervisor be able to rename one crop as another?** After Maize was renamed Yam, the download gave maize's price per kilogram as yam's, with no sign of the rename. README.md names this gap.
