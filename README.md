# Watching the Pot Boil

A copper kettle on a gas flame, cut away so that you can see why one kind of boiling differs from another. Its first bubbles collapse in the cool water. Later ones reach the top and jostle three bagels. Too much heat joins them into a film, under which the floor glows while the boil dies down, until you add ridges to bring the water back. A panel names each stage, and plots the boiling curve as you explore it. You can also boil raw bagels, and find that a rolling boil cooks them hardly faster than a simmer, and wastes far more water.

The floor starts with three scratches, so that there's something to see. Polish takes them out.

    stet run     # serves it at http://127.0.0.1:8080, for a browser that has WebGPU
    stet prove
    stet test

| To | Do this | Or press |
|-|-|-|
| Set the flame | Move the slider | ↑ ↓ |
| Choose a tool | Scratch, Ridge or Polish | 1 2 3 |
| Work the floor | Press on it, or drag along it | A and D to aim, S to mark |
| Add cold water | Press Pour, or the tap. It stops at the brim, and opens by itself when the water is low | P |
| Stir, or move a bagel | Drag it | |
| Add dough, or lift it out | Press Add dough, which then reads Lift out | B |
| Flip a bagel | Click or tap it, without dragging | F, for all three |
| Hold a bagel under | Drag it down | U, for all three |
| Switch the units | Choose "°C, g" or "°F, oz", beside the panel's title | M |

**Working the floor.** The floor is 56 cells long, and the water starts 28 deep. A press works the floor from at most three cells above it. Any higher, it stirs or takes a bagel, wherever it's dragged next. A drag that begins on the floor may wobble, but it marks nothing while the pointer is six cells or more above the floor, and goes on when it comes back. A quick drag is taken to go straight from each place to the next. The aim, a white frame, shows only where the tool would mark. The keys work wherever the pointer is.

**Taking a bagel.** A press holds a bagel where it is, even one that's falling, and it only follows the pointer once that has moved more than a cell and a half. Anything less is a click, which flips it where it floats, however quick it is and wherever on the bagel it lands.

**A rolling or a roaring boil** needs water that's at 95 °C (203 °F) or more, before rounding, and holds 30 bubbles or more. The panel only changes to either name while both are so, and gives it up by the time that the water has fallen short, on one count or the other, for a second and a half. Such water is a simmer, unless it's still, its bubbles are shy, or it has patches or a blanket.

Cold dough knocks a boil back. Over a flame of 55% it cools the water to about 97 °C, and more bubbles may then collapse than burst. The panel then says "A simmer", or rarely "Shy bubbles", for up to ten seconds.

## Boiling a batch

**A batch** is three raw bagels at 20 °C, which drop in and replace any that are there. Lift out takes all three, and ends any hold on them. The three baked bagels that the kettle starts with can be dragged, flipped and held under too, but they take no heat and don't cook.

**Heat.** Each raw bagel has one temperature, and takes as much heat for each degree as 100 g of water. It trades heat only with the water around it, from hotter to colder, and soaks up none of the water. Floating in a rolling boil, it reaches 85 °C in 8 to 20 seconds. Its heat leaves with it.

**Two sides.** One is topped, and the other is plain and starts down. A free bagel that touches the water has only its lower side wet, however deep it bobs. Held wholly under, it has both wet. Wholly clear of the water, it has neither, and trades no heat, whether it was held, pushed, piled up or thrown there. That includes a hop, so the fiercest boil may cost a side a little time. U holds all three under until it's pressed again or one is grabbed, even by a click. It also takes over a bagel that's being dragged. With no bagels, F and U do nothing.

**Cooking.** A side counts its seconds while it's wet and its bagel is at 85 °C or more, at the same rate in any kind of boil, and never loses any. The page rounds its seconds and its bagel's degrees down. A side is underdone until it reads 20, done for as long as it reads 20 to 40, and overdone once it reads 41. Its color in the table, its wrinkles and the verdict all follow that.

| A bagel is | If |
|-|-|
| just right | both sides are done |
| uneven | one is underdone and the other overdone |
| underdone, or overdone | otherwise, like the side that isn't done |

**What you see.** Raw dough is pale and matte. Each side plumps and turns glossy as it's done, and wrinkles when it's overdone. The panel has each bagel's temperature, each side's seconds, and which side is down. It says to flip a bagel whose lower side has had 20 seconds while its upper side hasn't, and to lift out once all six sides have. It lists the last three batches, newest first, with their verdicts, their seconds in the kettle and the vapor that escaped meanwhile. Start over clears the list, and brings back the baked bagels.

**The panel's words.** While dough in the water is more than ten degrees colder than it, the reason says that the cold dough is taking the water's heat. The reasons for the tap, patches and a blanket come first. In a rolling boil with no dough, the advice includes adding some. It's never to dunk a bagel when there's none, nor to pour while the tap runs. These words may lag by a second and a half.

## Fahrenheit and ounces

A fresh page is metric, and Start over keeps the choice. M changes it once for each press, however long it's held. The whole panel changes at once, and nothing in the kettle does. The rest of this file gives its figures in metric.

**Temperatures** in °F are whole degrees, worked out from the true temperature. A bagel's is rounded down, so it reads 185 °F or more exactly when it's hot enough to cook. The rest are rounded to the nearest. The boiling curve keeps its lines and dots, and only its labels change.

**Weights** in ounces have two decimal places, and are worked out from the true weight, at 28.349523125 g to the ounce. That includes the batches already listed. They're rounded down, as grams are, so the first 1,568 g reads 55.30 oz. In either unit, steam or escaped vapor is rounded up where that's needed to make the figures add up to what was poured.

Kilowatts, seconds and the flame's percent are the same in both.

## Limits

- The smallest windows are 320 by 568 upright, and 568 by 320 sideways. From there up, in either unit, nothing in the panel overlaps, runs together or is cut short, and it never scrolls sideways. Each figure in the table, and those for Water, Floor and Heat passed, stays on one line with its unit, though a sentence may break anywhere. In a narrow panel, "down" goes under its seconds.
- A click may wobble by only a cell and a half. That's two or three pixels on a touch screen at 568 by 320, so a tap there can turn into a drag. F flips all three bagels.
- There are no keys to stir, or to move or flip just one bagel. Those need a pointer.
- Only raw bagels can be lifted into the kettle's mouth. The baked ones stop at its shoulder.
- The kettle doesn't spill. A quick drag with Ridge across a glowing floor can swell the water past the rim for a moment.
- A scratched floor may film at a lower flame than a polished one, since its bubbles crowd sooner.
- The tap's refill slows a batch. Dough that goes in just as the tap opens by itself can take over half a minute to start cooking.
- Still water over a polished floor can pass 100 °C, since nothing starts a bubble. Over a flame of 7%, it reaches about 107 °C.

## Its rules

**Proved.** The kettle moves in steps of a sixtieth of a second. All of its water and heat are whole numbers in `ledger.stet`, and other code can only move them through its methods.

Two gaps run through this list. Showing a figure, a name or a picture on the page is only tested. And a *rule*, such as the film's rule, is proved by itself: that the kettle applies it properly is only tested.

*Water and heat*

- Water, steam and escaped vapor always total what was poured. So do the panel's rounded figures, and each is within a tenth of a gram, or a hundredth of an ounce, of the truth.
- All of the heat that was supplied is in the water, the metal, the steam or the dough, or was lost to the room.
- Once the kettle is made, only the tap adds water. It lets in 1.5 g a step while it's open or the water is low, and none at the brim. Only the cook or low water opens it. Which clicks and keys do is only tested.
- Once the kettle is made, only the flame adds heat. The amount depends on its setting alone, and is none when it's out. The amount itself is tested, at all 101 settings.
- No click, drag or key moves any water or heat by itself, except that lifting out takes the dough's heat. Start over makes a new kettle.

*Bubbles*

- A collapsing bubble returns to the water exactly the heat that its steam took to form, less what it has already given back by shrinking. That holds however it grew or merged. When it collapses, and which cell of water gets the heat, are only tested.
- All of the steam is on the floor or in a bubble, and none is counted twice. A new bubble is refused only when there are 968 already.
- Each bubble, and the steam on each cell of the floor, is handed to the GPU at the size that its steam gives it. Working out that size is only tested.
- However the floor is worked, a wet scratch bubbles above 103 °C and wet smooth metal above 122, to within 0.002 degrees, and neither does below that. This leaves out a cell in the step that a film covers or leaves it, and a kettle with less than 2 g of water.
- By the rule for making steam, a scratch never makes less than smooth metal that's just as hot, and no cell makes any at or below 100 °C.

*The film*

- Until the flame has been at 72% or more, there's never a film, whatever is done to the floor and for however long. That a film ever forms is only tested.
- Over a flame below 72%, the film's rule only forms one within five cells of metal that's above 155 °C. Once the film has drained and no metal is that hot, such a flame forms none at all.
- After each step, a ridge is wet, and so are three cells on each side. Elsewhere, the film's rule never breaks it on metal that's above 230 °C.
- Over a flame of 72% or more, a film only drains within eight cells of a ridge.
- After ten seconds with no ridges and a flame below 72%, the film's rule lets it go just one way at a time. It can only grow while some metal is above 230 °C and the flame is at 44% or more, and otherwise it can only drain. That it then settles, and how soon, are only tested.

*Dough*

- Each raw bagel holds exactly the heat that the water has given it, less what it gave back. It goes in with none, and lifting it out takes just that heat away.
- Between a bagel and a cell of water, heat only passes from the hotter to the colder, and not at all while the bagel is dry. Which cells it trades with, and how fast, are only tested.
- A side gains time in just those steps when it's wet and its bagel is at 85 °C or more. It never loses any.
- After each step, a bagel is dry exactly when it's clear of the water, however it got there, so it then never heats, cools or cooks. Both sides are wet exactly when it's held wholly under. Clear and under mean that its middle is more than four cells above or below the surface there. Working out the surface's height is only tested.
- A bagel's whole degrees, in either scale, are its true temperature rounded down. So it's hot enough to cook exactly when that figure is at least 85 °C, or 185 °F. Giving the panel the right bagel's figure is only tested.
- A side is done exactly while the table's figure for it is 20 to 40, and each verdict follows from its bagel's two figures as above. A batch that's lifted out is listed with those verdicts, ahead of the two before it. The wrinkles, the entry's seconds and vapor, and that no step comes between the last figures shown and lifting out, are only tested.

*The panel and the hand*

- The panel never calls the water still for more than four readings in a row while it holds ten bubbles or more. Nor does it call it anything else for longer than that while there's no bubble, no film and no new steam. That those readings take about a second is only tested.
- The name never changes to a rolling or a roaring boil while the water is below 95 °C or holds fewer than 30 bubbles. Water that has fallen short on one count or the other for a second and a half is never called either. Working out the water's temperature, what such water is called instead, and that a real boil gets its name, are only tested.
- A press more than three cells above the floor never works it, and nor does the rest of its drag. No move that starts and ends six cells or more above the floor marks it. Which cells a move marks as it crosses that height, that a low press or drag marks any, and where the aim shows, are only tested.
- Only the finger that touched last can drag the tool, the spoon or a bagel, or let go of it, though the dough's button and U also end a hold on a bagel. Telling the fingers apart is only tested.

**Checked as it runs.** An index out of range, or a sum that's too large, stops the kettle. That none happens is only tested, and the proofs are about steps that finish.

**Only tested.** The rest of what decides when and where those moves are made is floating-point physics. Tests check these things:

- Bubbles collapse in cool water, burst at the top in hot, and merge when they overlap. Boiling water lets even the smallest that leaves the floor live. If the pockets run out, steam waits on the floor until there's room.
- Wet metal stays below 155 °C over a flame of less than 72%, unless a film has heated it. A drag with Scratch during the boil settles to the boil that it gives when it's made first.
- A flame of 72% starts a film on an untouched floor, and a full flame blankets any floor that has no ridges. On such a floor, a flame that's kept at 72% or more turns any film into a blanket. That makes the metal hotter and the boil weaker, and outlasts the flame.
- Over a steady flame below 72%, on a floor with no ridges that's left alone, a film either goes for good or settles on red-hot metal. That takes a minute at most, unless it's a blanket that's still cooling. On a floor with a ridge, a film that has red-hot metal may go on wavering at its edges.
- The panel's reason and advice speak only of marks, steam, film and hot metal that the kettle has, or had within the last second. A rolling boil is credited to whichever makes more of its steam, the marks or the smooth metal, and metal is called red above 230 °C.
- Water that has held ten bubbles for a second and a half isn't called still, and water with no bubble, film or new steam for that long is. Bubbles are only called shy if one has collapsed in the last two and a half seconds. They're only said to live to reach the top if one has in the last second and a half, or the water is at 99 °C. A steady boil keeps one name, though the faintest trickle can pass between still water and a simmer.
- While the tap runs, the reason says that cold water is cooling the kettle, and that the water was low if the tap opened by itself. After it shuts, the reason speaks of the cold water for ten seconds, or until the water is at 99 °C. Patches and a blanket keep their own reasons.
- For shy bubbles, the advice is to scratch only while the floor has no ridges and fewer than ten scratches. Otherwise it's more flame if that's below half, and else patience.
- Dough knocks a simmer back, and is at 85 °C within 8 to 20 seconds in a rolling boil. It can be held under, or clear of, the fiercest boil. Clicks, keys, hints and the panel's words about dough do as "Boiling a batch" says. With no dough, one long session gives the same water, vapor and heat that it did before there was any.
- Each dot of the boiling curve stands at the figures that it was read at. The scales start at 90 °C and end at 20 kW, and gain a labeled line whenever a dot needs one, until you start over. Each line above 20 kW doubles the last, so an ordinary boil keeps at least a third of the scale.
- The switch and M change every temperature and weight at once, and move no line or dot of the curve, whose labels stay apart in °F. A page that's switched back and forth reads the same as one that never was. The water's and the floor's degrees are converted before they're rounded.
- The kettle doesn't boil dry in five minutes at its fiercest.
- A click neither throws a bagel nor dunks it.
- The panel can be read in windows from the smallest up, in Chromium.
- The picture has each kind of thing in its place, and the controls and the panel work.

It's a toy, and not a model to cook by. The stove is several times too strong, and steam takes 60 times the room of its water where the real thing takes 1,600.

## The code

It's in site/src. Start with `kettle.stet`, which steps each part in turn on the CPU. `draw/scene.stet` paints it, with no images or meshes, and keeps nothing between frames. `gauges.stet` and `signs.stet` read it for the panel, `chart.stet` has the curve's scales, and `units.stet` puts a figure in the cook's units. A batch is in `batches.stet`, with its heat in `warming.stet` and its sides in `cooking.stet`, and `progress.stet` reads it for `batch_panel.stet`. The claims about a whole step are on `Kettle.step`, and those about who may pour or supply heat are at the top of `app.stet`.

The page uses Stet's look, icons and shortcuts. The batch is a plain table, since extra/data_table brings an opt-out from a safety check and 30 KB of download, which the owner doesn't want. The last three batches are a plain list, since a table of them wouldn't fit the panel. It leaves out tooltips, toasts and dialogs, since the panel's advice is always in view and nothing should cover the kettle.
