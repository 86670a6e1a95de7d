# Letting Go Downstream

This is a mountain stream to watch and meddle with in a browser. It shows how mayflies keep their place in water that's always carrying them away. Nymphs graze green film from the stones. A hungry or frightened one can crawl, or let go and drift, at the risk of trout and of being washed out. Each evening the grown ones fly back upstream to lay.

## Running it

You need Stet, and a browser that has WebGPU.

    stet run                           # serves the page at http://127.0.0.1:8080
    stet prove                         # proves the claims
    stet test --thorough --scripts     # takes about ten minutes, and needs Chromium and Python

## A first minute

A day in the stream lasts 96 seconds, and the page always opens on the same afternoon.

1. Open the page. The heading says "Day 1, 14:00" and "Trout can see by day, so even the hungry hold on."
2. Wait 16 seconds, until 18:00. The heading says "The hatch is flying back up the valley."
3. Wait 24 more, until midnight. The figures count over 300 eggs, and the heading says "The trout can't see now, and the hungry are letting go."
4. Press R for rain, and wait ten seconds. The heading says "The spate is at its height, and scouring the stones."
5. Press F. The view closes in on one nymph, and a card shows its hunger, its alarm and the risk that it senses. Press F again to see the whole stream.

## The controls

- Tap or drag in the water, or use the arrow keys, to walk the dipper, a small diving bird.
- Drag a stone to move it with its film and its riders, and the current finds a new way round. With the keys, S lifts the stone nearest the dipper, the arrows carry it, and S puts it down.
- Scroll, pinch, or press I and O to zoom in and out.
- Use the slider to have from none to six trout, and watch the chart of when nymphs let go.
- The buttons follow a nymph (F), call up rain (R), pause (P), hurry (H) and show the help (?).

## What's proved and what's only tested

Here are all of the rules, by subject. A unit is a little less than a grown nymph's length. A proved rule always holds, while tests only try examples and can miss a detail. The proofs take three things on trust, which are only tested:

- They trust the measurements. These are the strength of the light, the smell, the current and each cause of alarm, a nymph's caution, and how each becomes a level from 0 to 100. They're also where the banks, the stones' edges and the spots of film lie, and that alarm and film stay between none and full.
- They trust the clock, which gives each insect four turns a second, or 384 in a day, and says when a spate comes, rises and falls.
- They trust the page to draw the world and show its figures as they are.

### Letting go

These rules are proved:

- At each choice, a nymph lets go exactly when its hunger or its alarm is greater than the risk. The two aren't added together, and a tie means holding on. Nothing else sets it adrift, not even a spate.
- The risk comes from its own caution, and from the light, the smell of trout and the current just where it is.
- Darkness never seems riskier than light. Where the smell is 10 or more, night seems safer than any light from 50 up. With no smell, light makes no difference, and a stronger smell never seems safer.
- The dipper and fast water alarm a nymph at once, by whichever is greater, and alarm otherwise fades. Lifting or dropping a stone alarms only the nymphs that are holding on by it. Eggs stay calm, and a drifter lands calm.

### Moving

These rules are proved:

- A nymph that's holding on moves only by crawling, or with its stone, unless the bank pushes it back into the water. It keeps to its stone until it has crawled off, even where stones overlap, and can only take to one that's under it. An egg moves only with its stone.
- A drifter remembers how far the current carries it. A ride on a carried stone doesn't count as drift.
- A dipper that's answering a call never gives up on the way.

These are only tested:

- How fast and which way a nymph crawls depend on what's around it, and fleeing the dipper comes first. On a lifted stone it keeps still, but is alarmed all the same and may let go.
- A tap calls the dipper, which gets there and stays a while.
- The same amount of water passes every part of the stream, to within 6%. Stones and nymphs stay in the water, however the viewer meddles.

Left alone, the dipper feeds twice a day. A lifted stone is drawn above it, but is still under water and within its reach. No test checks these two rules.

### The count

These rules are proved:

- The living, the eaten, the washed out and the finished always add up to all that have arrived or been laid. The living add up to the four stages, and none is counted as living once its life has ended.
- Only trout and the dipper eat. Trout take only drifters, and adults that are down at the water. The dipper takes only nymphs that are holding on.
- Only a drifter that's past the foot of the stream is washed out.
- Only a starved or old nymph, or an adult that has laid all it can or run out of time, is finished. An adult has 40 seconds, and any eggs that are left then die with her.
- The stream holds at most 4,000 insects. An egg that doesn't fit isn't laid or paid for.

These are only tested:

- A hunter has to reach its prey.
- The stream starts with 600 nymphs. If fewer than 30 insects are left, young ones climb out of the gravel, and are counted too. All of these newcomers bring energy that they gathered, and a way that they drifted, before anyone was watching.
- Left alone for eight days with none, three or six trout, the mayflies last, and hatch on every evening with no spate. With trout, over ten times as many are adrift by night as by day.

### Energy and yolk

These rules are proved:

- Eggs are paid for from energy gathered as a nymph. Only a nymph that's holding on can feed, only an adult can lay, and each egg takes a fixed cost from its mother. All that an insect has gathered is in its body, burned or in its eggs.
- Apart from what newcomers bring, the nymphs have gathered just what they grazed, and each meal is the film that one spot lost.
- No nymph starves in the day after it hatches. An egg keeps its whole yolk of 1,536 energy, which is a day's upkeep. Its nymph uses that up evenly, holding on or adrift, and burns nothing that it has gathered until the yolk is gone.
- Yolk never rises, and newcomers have none.

These are only tested:

- The spot that a nymph grazes is the one under it.
- A nymph with yolk still gets hungry, grazes and drifts, and can be eaten or washed out.
- Yolk pays only for upkeep, so it doesn't count toward wings or eggs, or make a nymph look larger. One that feeds well can take wing with some left, which is never used, since an adult has no upkeep.
- Close up by day, yolk is a yellow spot that shows on film and on rock. It's smaller after 18 hours, and gone after 25. The followed nymph's card doesn't mention it.

### Where a mother lays

The place that a mother owes is as far above where she took wing as she drifted. These rules are proved:

- If any stone's outline ends a tenth of a unit or more upstream of the place that she owes, each of her eggs is upstream of that place, however the stones have been moved. The same goes for where she took wing.
- If no stone would repay her drift, she lays on one within 20 units of the highest.

It's only tested that she reaches her stone and lays at all, even if it's moved.

She doesn't always take the highest stone, which would pile the eggs there. In a stream that's left alone, about a quarter of the mothers can't repay their drift. About one in a hundred takes wing with no stone wholly upstream, and lays some way downstream. No test checks these shares.

### Spates

A spate is a flood. During one, water that runs at over 16 units a second is fast, and all other water is shelter. These rules are proved:

- In shelter, or with no spate, the water scours no film and adds no alarm. Scoured film feeds nobody.
- No nymph takes wing during a spate.
- At its height the figure for the flow is doubled and the one for the light is halved. With no spate, both are just as usual.
- Asking for a spate during one changes nothing.

These are only tested:

- Rain starts a spate. Otherwise one comes four to seven days after the last one ended, or on day 3 or 4 if there's been none. It keeps the stream's time in a hurry and in a pause, so one that's asked for in a pause waits at its start.
- The flow rises smoothly for two hours, holds for two, and falls back in four. The current quickens by that factor everywhere, and is exactly the usual one afterward. The murk, which dims the light for trout and nymphs, keeps in step with the flow.
- Scouring and alarm grow evenly from nothing at a speed of 16 to their most at 24. From there up, a nymph's alarm is 100, and full film is bare in about an hour. A spot of film is half a unit across, and goes by the speed at its middle, even on a lifted stone. Film grows as usual meanwhile, and eggs stay in place.
- A nymph that holds on in fast water crawls toward slacker. It feels only as far as it can crawl in a quarter of a second, and stays put if nowhere is slacker. So crowds can gather at the slackest spot of a stone that has no real shelter.
- Adults that are already flying go on and lay, and grown nymphs take wing in an evening once the spate is over. A spate's drift is repaid like any other.
- The picture shows rain, brown water and white streaks, by day and by night. The heading says how the spate stands, and for six hours afterward, how much Washed out rose during it.
- Rain as the page opens washes out at least three times the usual number, but fewer than half. A stone that's dragged from fast water to the bank loses less than half as much film.
- In twenty days the mayflies outlast three to five spates, with none from the gravel, and never fill the stream.

### Following a nymph

It's proved that the card never says that a nymph is holding on while a bar is past the risk. These rules are only tested:

- The card's bars show what the nymph weighed at its latest choice. From landing until its next one, they show the hunger, alarm and risk that it has there now, and the card says "It has just landed.", even if it's grown or has been jolted since.
- A calm, grown nymph is said to be waiting for the spate to pass during any spate, about to take wing from 17:00 until 19:30, and otherwise waiting for evening.
- At the zoom that Follow chooses or closer, and at any pace, the mayfly and its whole ring are in the window and clear of every panel for as long as it lives. The view may take two seconds to arrive after a choice, a zoom, a resize or a drag. From farther out it keeps to the stream, and a panel may hide the mayfly.
- The mayfly is kept near the middle, and the view moves aside no more than the ring needs. Near either end that shows more of the white water, but never a blank edge.
- The view holds still during a drag. A press that hasn't moved isn't a drag, so the view then moves only to keep the mayfly in sight, and a tap calls the dipper to the place that was pressed.

### The page

These rules are only tested:

- The page works in windows from 320 by 480 and 568 by 320 up, with a mouse or a touch screen. The panels cover neither each other nor the middle of the view, though on a phone held sideways they may hide part of the whole stream. In a short window, the card takes the place of the figures.
- In a window of one size the controls never move, whatever the heading says, and all of its news can be read.
- The picture has the film, nymphs, eggs, adults, trout, dipper and splashes where the world has them.

No test checks the bubbles, foam or glitter, and the picture has only been drawn by a software GPU.

## Where the code and the tests are

The code is all in site/src.

- `rules/` has the rules of a life and of the count, in whole numbers.
- `stream/` moves everything, has the claims that tie those rules to places, and needs no GPU. Start with world.stet. hand.stet has the viewer's stones and dipper, follower.stet has the followed mayfly, and nursery.stet says where a mother may lay.
- `picture/` draws the stream, starting from painter.stet. It has no images, since each shape is cut out of a quad by its shader. tracker.stet there moves the view.
- `panels/` has the text and the controls.
- session.stet holds the page's state. pointer.stet changes that for the mouse and fingers, and frames.stet steps and draws it.
- app.stet lays out the page. The claims at its top say which code may add, feed, move or remove a mayfly. A new way to do one of those in rules/colony.stet needs a line there too, or the proofs won't cover it.

Most tests are in a .tests file beside the code that they test, and the stream's set their scenes with stream/scenes.tests. The tests that open the page are in app.tests and `page_tests/`, where looking.tests runs a twin of the page to know what it should show. They share page_tests/windows.json, the list of windows to try, with the script test/controls_keep_still.py.

The stream's audit.tests, the twin and each `spec fn` may look like copies of the code that they check. Keep them apart from it, so that one slip can't change both.

The page uses Stet's look, icons, dialog, tooltips, shortcuts and gestures. It leaves extra/zoomable, which scales the markup inside it and takes drags for panning. Here a drag moves a stone, and a zoom has to draw the stream again to stay sharp.
