# Reviews

The three bugs below have since been fixed, and so have the double presses. README.md has the owner's answers to the other questions.

## 2027-01-08, at 78aa830

I ran the built site in headless Chromium, and found one bug.

### Bug: an address with a user name in it opens a blank page

- **Input.** Open `http://class:pw@HOST/?size=11&sole=24&tube=260&depth=160&curl=0`, where HOST serves the site. That's one way to send a class a link to a site behind a password. It happens whether or not the server asks for one, by a clicked link too, and with just `http://a@HOST/`.
- **Right answer.** The page opens with those settings. The ticket and README.md both say that no address breaks the page. At 7c20500, just before the settings went into the address, these same addresses opened the page.
- **What it did.** The tab gets its title and stays empty, with no message, and a reload doesn't help. The console has an uncaught `SecurityError: Failed to execute 'replaceState' on 'History'`. Without `class:pw@`, the address opens properly.

### For the owner to decide

- **A reload straight after a drag can be well off.** README.md allows half a second of lag. After a drag of 1.6 seconds the tube was at 250 and the address had 193, and a reload at once opened on 193. It's within the ticket's one second.
- **A day can't be shared or reloaded.** During one, the address still names the usual child's settings, so a copied link shows something other than what's on the screen. A reload drops the day without asking. README.md gives both as choices.
- **On a phone held sideways, a slow double tap can end the day.** At 844×390, "Close the shop" comes up where "Next customer" was. At 667×375, "Sell this pair" comes up where "Another day" was. A second tap is ignored for half a second, but just after that it closed the shop, or sold Mabel a pair. A quick double tap on "Another day" at 844×390 also moved the tube to 189.
- **A double click on "Open the shop" opens it and closes it.** That uses up the first day, so its fixed five customers come only after a reload.

### Tried, and found right

- **Addresses.** Over 40 odd ones, with repeats, escapes, bad UTF-8, fragments, doubled slashes and long queries. Back, Forward, hiding the tab and opening the shop while the address lagged. Bursts of up to 1,400 moves, in which it never stood still for much over half a second. The scroll and the focus at three window sizes.
- **Geometry.** 120 links, weighted to the sliders' ends, against a separate model: both gaps, both verdicts, the thumb and all three rulers.
- **A whole day.** Receipts against that model, a refused thumb, a new size after a sale, the doses against the wall, and leaving the page and coming back.
- **Saving.** Two tabs' settings, wall and stars. Storage that was cleared under an open page, and damaged while none was open.
- **Claims.** In a scratch copy, `stet prove` passed with five slips put in at once: saving zero in place of the count, a beam that can't be switched off, a button that takes the beam to be off, a link without `curl` losing its other settings, and a sale that ignores the chosen size and tube. The committed code has none of them. README.md now calls those parts tested.

## 2027-01-08, at 656024d

I ran the built site in headless Chromium, and looked at what the review above didn't: touch, the keyboard, narrow windows, the ruler, the bones and the challenges. Phones and tablets were emulated. I found two bugs. The code hasn't changed, so the one above is still open too.

### Bug: "Look inside the shoe" scrolls the screen out of sight

- **Input.** Open the page on an upright tablet, 768×1024, where all three pictures are in view. Tap "Look inside the shoe".
- **Right answer.** The screen lights up where it is, as it does at 1366×768, or after a tap on "Switch the beam on". The button is there to show that screen, and every moment of looking has a price.
- **What it did.** The page jumped down by 523 px, leaving 2% of the screen in view, and none of the wall. The beam stayed on. In the shop, none of the screen was left, and three seconds later Mabel had a dose of 1.05 glimmers for a picture that was never in view.
- **Where else.** With the screen in the middle of a phone, 17% of it was left at 390×750, 13% at 360×640 and 5% at 320×568. A mouse does it too, leaving 4% in a window of 960×1000. The page jumps at 999×768, and not at 1000×768.

### Bug: in a narrow window, tabbing to a slider scrolls the pictures away

- **Input.** Open the page at 900×700, click "Switch the beam on", and press Tab four times, to reach "Tube depth".
- **Right answer.** The page stays still, as it does at 1366×768 or when a slider is clicked. The sliders are already wholly in view in their tray, which is there so that they can be moved while the pictures are watched.
- **What it did.** Each press scrolled the page down, to 371, 742, 1113 and then 1187 px, which is its end. From the second press on, the screen was out of sight with the beam still on. So someone who uses the keyboard has to scroll back after every change of slider. It's the same at 768×1024 and 390×750.

### For the owner to decide

- **A ruler that's been moved keeps its old reading for the next customer.** Look at Mabel, and nudge the screen's ruler right and then left. Sell, and look at Ruth. The screen says "Looks like 10.3 mm" and "Ruler: 20.5 mm", which was Mabel's gap. A change of size does the same. The ruler is true to where it lies, but only putting it away and taking it out again brings it back to the gap, and the page doesn't say so.
- **A bone's sentence leaves out how far its shadow moves sideways.** At the usual start, with the wiggle off, the little toe's tip bone has "Its shadow lands 1.5 mm behind it". On the screen its two dots are 15 mm apart.
- **The site works only at the top of its host.** Copied to a folder such as /wiggle/, site/dist shows only "This page did not load fully." That's Stet's default, but README.md doesn't mention it.
- **In high-contrast mode the wall is a blank box.** With forced colors there are no tiles and no lilac. The figure beside it still counts.

### Tried, and found right

- **Touch and the ruler.** Dragging the tube, a second finger and a canceled touch. Ruler drags that start on a bone, end outside the picture, or lose the screen midway, and one on a page that's pinched larger.
- **Challenges.** All five were won. A sweep past an answer won nothing, nor did an answer that was cut short by opening the shop, or the thumb with the beam on.
- **Random use.** About 1,900 clicks, taps, drags and keys, in and out of the shop. There was no error, the wall never fell, no closed shoe showed a bone, and the screen's gap agreed with the list of causes.
- **A long look.** After five minutes at depth 160 the wall agreed with the clock, and memory was level.
- **Browsers set up otherwise.** Storage that's blocked or really full, where the notice shows and stays dismissed. Plain http under a host name, a frame, dark mode, reduced motion, and Back with the browser's page cache off.
- **Drawing.** The longest foot in the smallest shoe, and the day book at 360×640.
