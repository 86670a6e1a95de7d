# Letting Go Downstream

A mountain stream seen from above, drawn in the browser by WebGPU. Mayfly nymphs graze the green film from its stones, and leave bright rock behind them. A hungry or frightened one can crawl, or it can let go and drift, at the risk of trout and of being washed out of the valley. Each evening the grown ones take wing, fly back as far as they drifted, and lay their eggs. A day lasts 96 seconds.

- **Tap or drag in the water** to walk the dipper, or use the arrow keys. Left alone, it feeds twice a day.
- **Drag a stone** to move it, with its film and its riders. The current finds a new way round. With the keys, S lifts the stone nearest the dipper, the arrows carry it, and S puts it down.
- **Press Rain, or R,** to call up a spate. Watch where the water runs white, and move stones into shelter before the next one.
- **Follow a nymph** to see its hunger, its alarm and the risk that it senses. Scroll, pinch, or press I and O to zoom in and out.
- **Change the number of trout,** and watch the chart of when nymphs let go. You can also pause or hurry.

To run it:

    stet run                           # serves it at http://127.0.0.1:8080
    stet prove                         # proves the claims
    stet test --thorough --scripts     # takes some minutes, and needs Chromium and Python

## Its rules

Each of these is proved, apart from what it says is only tested. A unit is a little less than a grown nymph's length.

- **A nymph lets go only when its hunger or its alarm outweighs the risk.** At each choice it goes exactly when one of the two is greater, and nothing else sets it adrift, not even a spate. The risk comes from its own caution, and from the light, the smell of trout and the current just where it is.
- **The dipper and fast water alarm a nymph at once, and alarm otherwise fades.** Lifting or dropping a stone alarms only the nymphs that are holding on by it. Eggs stay calm, and a drifter lands calm.
- **Darkness never seems riskier than light.** Where the smell of trout is 10 or more out of 100, night seems safer than any light from 50 up. With no smell, light makes no difference, and a stronger smell never seems safer.
- **A nymph that's holding on moves only by crawling, or with its stone,** unless the bank pushes it back into the water. It keeps to its stone until it has crawled off, even where stones overlap, and can only take to one that's under it. An egg moves only with its stone, and a drifter remembers how far the current carries it. How fast and which way a nymph crawls are only tested.
- **Every insect is counted as living, eaten, washed out or finished.** Those four always add up to all that have arrived or been laid, and the living add up to the four stages.
- **Each death goes under its own fate.** Only trout and the dipper eat. Trout take only drifters, and adults that are down at the water. The dipper takes only nymphs that are holding on. Only a drifter that's past the foot of the stream is washed out. Only a starved or old nymph, or an adult that has laid all it can or run out of time, is finished. None of these goes on being counted as living. That a hunter has to reach its prey is only tested.
- **Eggs are paid for from energy gathered as a nymph.** Only a nymph that's holding on can feed, only an adult can lay, and each egg takes a fixed cost from its mother. All that an insect has gathered is in its body, burned or in its eggs. Apart from what newcomers bring, the nymphs have gathered just what they grazed from the stones, and each meal is the film that one spot lost. That the spot is under the nymph is only tested.
- **No nymph starves in the day after it hatches.** An egg keeps its whole yolk, and its nymph uses that up evenly over a day. Until it's gone, the nymph burns nothing that it has gathered. Yolk never rises, and a nymph that didn't hatch here has none.
- **An adult repays its whole drift whenever a stone lies that far upstream.** If any stone's outline ends a tenth of a unit or more upstream of the place that she owes, each egg that she lays is upstream of that place, however the stones have been moved. The same goes for where she took wing. If no stone would repay her drift, she lays on one within 20 units of the highest. That she reaches her stone and lays at all, even if it's moved, is only tested.
- **Shelter is safe.** Where the water runs at 16 units a second or less, or there's no spate, it scours no film and adds no alarm. Scoured film feeds nobody. The scouring and the alarm in faster water are only tested.
- **No nymph takes wing during a spate.** That the grown ones do so afterward is only tested.
- **At its height a spate doubles the flow and halves the light, and with no spate both are just as usual.** Only those figures are proved. That the current and the light in the water follow them is only tested. It's proved that asking for a spate during one changes nothing.
- **The card never says that a nymph is holding on while a bar is past the risk.** Its other lines, and that its bars show the right figures, are only tested.
- **A dipper that's answering a call never gives up on the way.** That a tap calls it, and that it gets there and stays a while, are only tested.

The proofs take three things on trust, which are only tested:

- **The measurements.** These are the strength of the light, the smell, the current and each cause of alarm, a nymph's caution, and how each becomes a level from 0 to 100. They're also where the banks, the stones' edges and the spots of film lie, and that alarm and film stay between none and full.
- **The clock.** Each insect takes four turns a second, so the proofs count a day as 384 turns. The clock also says when a spate comes, rises and falls.
- **The page,** which has to draw the world and show its figures as they are.

These are only tested too:

- Left alone for eight days with none, three or six trout, the mayflies last and hatch on every evening with no spate. With trout, over ten times as many are adrift by night as by day. The test's limits lie outside the spread of 144 runs from before there were spates, so that it doesn't hang on the luck of one.
- In twenty days they outlast three to five spates, with no newcomers, and never fill the stream. Rain as the page opens washes out at least three times the usual number, but fewer than half. A stone that's dragged from fast water to the bank loses less than half as much film.
- The same amount of water passes every part of the stream, to within 6%. Stones and nymphs stay in the water, however the viewer meddles.
- The picture has the film, nymphs, eggs, adults, trout, dipper and splashes where the world has them, and a spate's rain, brown water and white streaks by day and by night. Close up by day, a hatchling's yolk shows on film and on rock, is smaller after 18 hours, and is gone after 25. Nothing tests the bubbles, foam or glitter, and it has only been drawn by a software GPU.
- In windows from 320 by 480 and 568 by 320 up, with a mouse or a touch screen, the panels cover neither each other nor the middle of the view. In a short one, the followed nymph's card takes the place of the figures. On a phone held sideways, the panels may hide part of the whole stream.
- In those windows, at any pace, the followed mayfly and its whole ring are in the window and clear of every panel for as long as it lives, and the picture has no blank edge.
- In a window of one size the controls never move, whatever the heading says, and all of its news can be read.

## Spates

- **When.** The Rain button or R starts a spate, unless one is running. Otherwise one comes four to seven days after the last one ended, or on day 3 or 4 if there's been none. It keeps the stream's time, in a pause and in a hurry.
- **The water.** The flow rises smoothly to twice the usual in two hours, holds for two, and falls back in four. The current quickens by that factor everywhere, and is exactly the usual one afterward.
- **Fast water** runs at more than 16 units a second during a spate. All other water is shelter, where a spate takes no film and causes no alarm.
- **Scouring and alarm** both grow evenly from nothing at 16 to their most at 24. There full film is bare in about an hour, and a nymph's alarm is 100. Scoured film feeds nobody, film grows as before, and eggs stay calm and in place.
- **No spate tears a nymph loose.** It weighs the water's alarm as it does the dipper's, whichever is greater. If it holds on it crawls toward slacker water, unless it's fleeing the dipper.
- **Murk** grows in step with the flow, until trout and nymphs see by half of the hour's light.
- **No nymph takes wing during a spate.** Adults that are already flying go on and lay, and a spate's drift is repaid like any other.
- **The heading** says how the spate stands. For six hours afterward it says how much Washed out rose during it.

## Yolk

- **Each nymph that hatches from an egg starts with a yolk of 1,536 energy,** which is a day's upkeep. An egg uses none while it waits. The first 600 nymphs and the newcomers from the gravel have none.
- **It lives on its yolk first,** at the usual rate, holding on or adrift. So no nymph starves in the day after it hatches. It still gets hungry, grazes, chooses and drifts, and can be eaten or washed out.
- **Yolk only runs down.** Grazing never fills it again.
- **Yolk pays for upkeep and nothing else.** The nymph didn't gather it, so it doesn't count toward wings or eggs, or make the nymph look larger.
- **Zoomed in, it's a yellow spot** on the nymph's body, which shrinks as it's used and then is gone.

## Following a nymph

- **The view keeps it in sight,** at the zoom that Follow chooses or closer. It may take two seconds to arrive after a choice, a zoom, a resize or a drag, and it holds still during a drag.
- **It's kept near the middle, and the view moves aside no more than the ring needs.** Near either end, that shows more of the white water. From farther out, the view keeps to the stream, and a panel may hide the mayfly.
- **A press that hasn't moved isn't a drag.** The view then moves only to keep the mayfly in sight, and a tap calls the dipper to the place that was pressed.
- **The card's bars show what it weighed at its latest choice.** From landing until its next one, the card says "It has just landed.", and the bars show the hunger, alarm and risk that it has there now.
- **A calm, grown nymph** is waiting for the spate to pass during any spate, about to take wing from 17:00 until 19:30, and otherwise waiting for evening.

## What the owner has settled

- **A mother that can't repay her whole drift lays high in the valley,** but not always on the highest stone, which would pile the eggs there. Left alone, about a quarter have drifted farther than there are stones above them. About one in a hundred takes wing with no stone wholly upstream, and lays some way downstream.
- **A ride on a carried stone isn't drift,** so an adult doesn't repay the way that the viewer carried it.
- **A lifted stone is still under water.** It's drawn above the dipper, but the dipper can reach it, and so can a spate.
- Water that's faster than 24 scours no sooner, so full film always lasts about an hour or more. A spot of film is half a unit across, and goes by the speed at its middle.
- A nymph in fast water feels only as far as it can crawl in a quarter of a second, and stays put if nowhere is slacker. So crowds can gather at the slackest spot of a stone that has no real shelter.
- The riders of a lifted stone keep still in fast water, as they do when the dipper comes. They're alarmed all the same, and may let go.
- Rain can be pressed in a pause, and the spate then waits at its start.
- Yolk pays only for upkeep. A nymph that feeds well can take wing before its yolk is gone. What's left is never used, since an adult has no upkeep and pays for eggs only with what it gathered.
- The followed nymph's card doesn't mention yolk.

## What the brief and the ticket left open

- A tie between an urge and the risk means holding on. Hunger and alarm aren't added together.
- Starving and growing old both count as finished, as does an adult's end.
- An adult that hasn't laid within 40 seconds dies with its eggs.
- The first 600 nymphs start with energy that they gathered, and a way that they drifted, before anyone was watching. If fewer than 30 insects are left, young ones climb out of the gravel in the same way, and are counted too.
- The stream holds at most 4,000 insects. An egg that doesn't fit isn't laid or paid for.
- A nymph that has just landed says so even if it's grown, or has been jolted since.

## The code

It's all in site/src. `rules/` has the rules of a life and of the count, in whole numbers. `stream/` moves everything, has the claims that tie those rules to places, and needs no GPU, so start with its world.stet. `picture/` draws it, from painter.stet, and has no images, since each shape is cut out of a quad by its shader. tracker.stet there moves the view. `panels/` has the text and the controls, and session.stet joins them all.

The claims at the top of app.stet say which code may add, feed, move or remove a mayfly. A new way to do one of those in rules/colony.stet needs a line there too, or the proofs won't cover it.

The page uses Stet's look, icons, dialog, tooltips, shortcuts and gestures. It leaves extra/zoomable, which scales the markup inside it and takes drags for panning. Here a drag moves a stone, and a zoom has to draw the stream again to stay sharp.
