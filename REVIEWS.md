# Reviews

Bugs 1 to 4 below, and the controls that moved, have since been fixed.

## 2027-01-09, of 9407657

Two small bugs, and none in yolk or in the count. Places are in the stream's units, with x running from 0 at the head to 160 at the foot.

### 1. On a phone held sideways, the followed nymph can be hidden under its own card

- **Input.** Open the page at 667 by 375 with a touch screen, and leave it for 192 seconds, until day 3, 14:00. Press Pause. Pinch in on the head of the stream, with one finger still at (30, 130) and the other going from (60, 130) to (120, 130). Press Follow a nymph, and wait three seconds.
- **Right answer.** The nymph and its ring can be seen. The help says "follow one nymph and watch it choose", and README.md supports this window.
- **What it did.** It followed no. 567, at x = 13. The nymph stayed wholly under the card, with only the top of its ring showing. At that hour 77 of the 556 nymphs are upstream of x = 14.

### 2. Near the highest stone, a mother lays short, or downstream, though a stone lies wholly upstream

- **Input.** Open the page, and leave it alone with its three trout. That's `World.new(7)` in steps of 1/60 second. The highest stone's outline ends at x = 12.90.
- **Right answer.** README.md says that an adult "repays its whole drift whenever a stone lies that far upstream", and "never lays downstream of where it took wing while a stone lies wholly upstream of there". It called both proved, and now says which part is.
- **What it did.** On day 1 at 21:31, no. 183 owed a flight to x = 13.56, and laid at 20.21. On day 1 at 21:01, no. 298, who had taken wing at 14.00, laid at 14.69. Of 1,230 eggs traced to their mothers in eight days, 36 fell short in this way, by up to 6.7 units, and 2 were downstream. These aren't the mothers that the owner has settled, who have no stone far enough up.

### For the owner to decide

- **The controls move when the heading's news changes length.** At 740 by 360, with a touch screen, they jump from under the heading to the top row as a spate ends, and back six hours later. At 360 and 375 wide they shift by 17 pixels. So a tap that's meant for Pause could land in the water.
- **The picture has only been drawn by a software GPU,** as README.md says. This review had no other, so nobody knows how it looks or how fast it runs on a real one.

### What was tried

- **Long runs, in the page's own steps.** Sixty days with 0, 1, 2, 3 and 6 trout. Each day ended with 189 to 1,441 living, and none came from the gravel. With trout, night drift in the first eight days was at least 19 times the day's.
- **Yolk, by the stream's clock,** for a week at the usual pace and in a hurry. Every egg hatched after 17.44 to 17.50 hours, and every yolk that ran out had lasted 24.00 to 24.01. No adult died of its 40-second limit.
- **Meddling.** Heaping the stones at the head, the middle and the foot in a pause, and then hurrying for 15 days, left the nymphs in the water and the flow even to within 5%. Rain without a break for eight days brought the stream down to the gravel's newcomers, and it recovered.
- **The page, in Chromium.** Letting go of a stone over the controls, the keys after using the slider, the card and the help, 80 random steps, and 19 window sizes under five of the heading's messages.
- **The claims.** In a scratch copy, the claims in stream/ were all still proved with six slips made at once: no spate in the current, no murk in the light, the water's force taken at half its speed, levels a tenth of their size, no stone ever counted as upstream, and a dipper that ignores a call. README.md now says that those parts are only tested.

## 2027-01-09, a second review, of 7b1195d

Two more small bugs, both in following a nymph, and none in the stream's rules. The code hasn't changed since the review above, so its two bugs are still open.

### 3. On a phone held upright, the followed nymph drifts out of sight under its own card

- **Input.** Open the page at 375 by 667 with a touch screen. Tap Follow a nymph at once, and watch for five seconds. Then do it again, and tap Hurry as well.
- **Right answer.** The nymph stays in sight as it lets go and drifts, which is what the viewer is following it to see. README.md supports this window.
- **What it did.** It followed no. 232, which let go in alarm. At 4.4 seconds the nymph was under the card, with only the top of its ring showing. In a hurry, at 1.2 seconds, the whole ring was under the card too.
- **How often.** A test followed one nymph after another for six days, with the page's view and a card of that size. A drifter was under the card for 21% of its time adrift, 62% at the closest zoom, and 80% in a hurry. At 390 by 844 it happened only in a hurry, and at 1280 by 720 never. This isn't bug 1: the nymph is in the middle of the stream (x from 25 to 135), and is in sight while it keeps still.

### 4. Just after a nymph lands, its card shows it holding on with an urge that outweighs the risk

- **Input.** Open the page, press F at once, and press P 5.05 seconds later, just as no. 232 lands.
- **Right answer.** A calm nymph, with an alarm of 0. README.md says that "a drifter lands calm", and that a nymph goes exactly when its hunger or its alarm is greater than the risk.
- **What it did.** The card said "It's frightened, but holding on", with Alarm 100 and Risk 99, and went on saying so through the pause. Without a pause it lasts a quarter of a second. A bar is past the risk's mark like this after a drift from hunger too. The nymph itself keeps the rule, and only the card is wrong.

### For the owner to decide

- **On a larger phone held sideways, the panels hide much of the stream.** At 844 by 390 the controls lie over a row of stones, the figures cover the lower bank and the stones along it, and the dipper on its rock is lost behind the heading, while the hint says to walk it. The middle of the view is clear, which is all that README.md promises.

### What was tried

- **The proved rules, as they ran.** Five runs to day 13 in the page's own steps, four of them with random taps, drags, the keys' lifts and nudges, rain, trout, pauses and hurrying. Every insect was checked at every step. Each of some 82,000 lettings go had its reason, and every death was counted once. None took wing in a spate, fed while adrift, gained yolk or laid an egg that it hadn't paid for. No adult ran out of time, and no drift lasted over 17 seconds.
- **Hurry against the usual pace,** with six seeds to day 7. The totals for each fate were within 5% of each other.
- **Dams** of the twelve largest stones, from either bank and at three places. The water passing stayed within README.md's 6%, though only just, at 5.9%.
- **The dipper, left alone for forty days.** With three or six trout it caught something at all but one of its mealtimes. With none it often caught nothing.
- **The page.** It gave the same figures at 10, 30 and 144 frames a second. It came through ten minutes in a hidden tab during a spate, and turning the phone in the middle of a drag and then losing the GPU. Also tried were the keys with Shift, Ctrl and Alt and with the help open, a window of 1920 by 500, and 143 small windows with the hint or the card showing.
