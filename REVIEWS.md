# Reviews

## 2027-01-08, at 78aa830

I ran the built site in headless Chromium, and found one bug.

### Bug: an address with a user name in it opens a blank page

- **Input.** Open `http://class:pw@HOST/?size=11&sole=24&tube=260&depth=160&curl=0`, where HOST serves the site. That's one way to send a class a link to a site behind a password. It happens whether or not the server asks for one, by a clicked link too, and with just `http://a@HOST/`.
- **Right answer.** The page opens with those settings. The ticket and README.md both say that no address breaks the page. At 7c20500, just before the settings went into the address, these same addresses opened the page.
- **What it did.** The tab gets its title and stays empty, with no message, and a reload doesn't help. The console has an uncaught `SecurityError: Failed to execute 'replaceState' on 'History'`. Without `class:pw@`, the address opens properly.

### For the owner to decide

- **A reload straight after a drag can be well off.** README.md allows half a second of lag. After a drag of 1.6 seconds the tube was at 250 and the address had 193, and a reload at once opened on 193. It's within the ticket's one second.
- **A day can't be shared or reloaded.** During one, the address still names the usual child's settings, so a copied link shows something other than what's on the screen. A reload drops the day without asking. README.md gives both as choices.
- **On a phone held sideways, a slow double tap can end the day.** At 844×390, "Close the shop" comes up where "Next customer" was. At 667×375, "Sell this pair" comes up where "Another day" was. A second tap is ignored for half a second, but just after that it closed the shop, or sold Mabel a pair. A quick double tap on "Another day" at 844×390 also moved the tube to 189.
- **A double click on "Open the shop" opens it and closes it.** That uses up the first day, so its fixed five customers come only after a reload.

### Tried, and found right

- **Addresses.** Over 40 odd ones, with repeats, escapes, bad UTF-8, fragments, doubled slashes and long queries. Back, Forward, hiding the tab and opening the shop while the address lagged. Bursts of up to 1,400 moves, in which it never stood still for much over half a second. The scroll and the focus at three window sizes.
- **Geometry.** 120 links, weighted to the sliders' ends, against a separate model: both gaps, both verdicts, the thumb and all three rulers.
- **A whole day.** Receipts against that model, a refused thumb, a new size after a sale, the doses against the wall, and leaving the page and coming back.
- **Saving.** Two tabs' settings, wall and stars. Storage that was cleared under an open page, and damaged while none was open.
- **Claims.** In a scratch copy, `stet prove` passed with five slips put in at once: saving zero in place of the count, a beam that can't be switched off, a button that takes the beam to be off, a link without `curl` losing its other settings, and a sale that ignores the chosen size and tube. The committed code has none of them. README.md now calls those parts tested.
