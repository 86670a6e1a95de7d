# Letting Go Downstream

A mountain stream seen from above, drawn in the browser by WebGPU. Mayfly nymphs graze the green film from its stones, and leave bright rock behind them. A hungry or frightened one can crawl, or it can let go and drift, at the risk of trout and of being washed out of the valley. Each evening the grown ones take wing, fly back as far as they drifted, and lay their eggs. A day lasts 96 seconds.

- **Tap or drag in the water** to walk the dipper, or use the arrow keys. Left alone, it feeds twice a day.
- **Drag a stone** to move it, with its film and its riders. The current finds a new way round.
- **Follow a nymph** to see its hunger, its alarm and the risk that it senses. Scroll or pinch to zoom.
- **Change the number of trout,** and watch the chart of when nymphs let go. You can also pause or hurry.

To run it:

    stet run                           # serves it at http://127.0.0.1:8080
    stet prove                         # proves the claims
    stet test --thorough --scripts     # takes some minutes, and needs Chromium

## Its rules

These are proved, in site/src/rules and site/src/stream/census.stet. Other modules can only change an insect's life or the colony's counts through the proved methods.

- **A nymph lets go only when its hunger or its alarm outweighs the risk.** Offered the choice, it goes exactly when one of the two is greater, and nothing else can set it adrift. Working out its alarm and what it senses, and handing it those, is only tested.
- **Darkness never seems riskier than light.** Where the smell of trout is 10 or more out of 100, night seems safer than any light from 50 up. With no smell, light makes no difference, and a stronger smell never seems safer.
- **Every insect is counted as living, eaten, washed out or finished.** Those four always add up to all that have arrived or been laid, and the living add up to the four stages. Choosing the right fate for a death, and showing the figures, are only tested.
- **Eggs are paid for from energy gathered as a nymph.** Only a nymph that's holding on can feed, only an adult can lay, and each egg takes a fixed cost from its mother. All that an insect has gathered is in its body, burned or in its eggs. That a meal equals the film that was scraped away is only tested.

These are only tested:

- Adults lay upstream of where they took wing, by more than they drifted, whenever a whole stone lies that far up. If none does, because the valley ends or the viewer has cleared it, they lay within 20 units of the highest stone. An adult follows its stone if that's moved, and chooses another if it no longer meets this rule.
- Left alone for eight days with none, three or six trout, the mayflies last and hatch every evening. With trout, over ten times as many are adrift by night as by day.
- The same amount of water passes every part of the stream, to within 6%. Stones and nymphs stay in the water, however the viewer meddles.
- The picture has the film, nymphs, eggs, adults, trout, dipper and splashes where the world has them. Nothing tests the bubbles, foam or glitter, and it has only been drawn by a software GPU.

## What the brief left open

- A tie between an urge and the risk means holding on. Hunger and alarm aren't added together.
- Starving and growing old both count as finished, as does an adult's end.
- The first 600 nymphs start with energy that they gathered before anyone was watching. If fewer than 30 insects are left, young ones climb out of the gravel in the same way, and are counted too.
- The stream holds at most 4,000 insects. An egg that doesn't fit isn't laid or paid for.

## The code

It's all in site/src. `rules/` has the proved rules, in whole numbers. `stream/` moves everything, and needs no GPU, so start with its world.stet. `picture/` draws it, from painter.stet, and has no images, since each shape is cut out of a quad by its shader. `panels/` has the text and the controls, and session.stet joins them all.

The page uses Stet's look, icons, dialog, tooltips, shortcuts and gestures. It leaves extra/zoomable, which scales the markup inside it and takes drags for panning. Here a drag moves a stone, and a zoom has to draw the stream again to stay sharp.
