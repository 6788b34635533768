# Watching the Pot Boil

This page shows why one kind of boiling differs from another. It draws a copper kettle on a gas flame, cut away so that you can see inside. You set the flame, and you scratch, ridge or polish the kettle's floor. A panel names each stage, says why it happens, and plots the boiling curve. You can also boil bagels, and find that a rolling boil cooks them hardly faster than a simmer, and wastes far more water.

## Running it

Run `stet run`, and open http://127.0.0.1:8080 in a browser that has WebGPU. Then try this, which takes about two minutes.

1. The panel starts at "Shy bubbles". They rise from the floor's three scratches, and collapse in the cool water.
2. Choose Scratch, drag along the whole floor, and set the flame to 50%. Within 20 seconds, the panel says "A rolling boil".
3. Set the flame to 100%. Within five seconds, it says "A blanket of steam". The floor starts to glow, and the boil dies down.
4. Choose Ridge, and drag along the whole floor. The ridges bring the water back, and the panel says "A roaring boil".
5. Set the flame back to 50%, wait for "A rolling boil", and press Add dough.
6. When the panel says "Time to flip all three", press F. When it says "Time to lift them out", press Lift out. All three bagels are listed as just right.

## The controls

| To | Do this | Or press |
|-|-|-|
| Set the flame | Move the slider | ↑ ↓ |
| Choose a tool | Press Scratch, Ridge or Polish | 1 2 3 |
| Work the floor | Press on it, or drag along it | A and D to aim, S to mark |
| Add cold water | Press Pour, or the tap | P |
| Stir, or move a bagel | Drag the water or the bagel | |
| Add dough, or lift it out | Press Add dough, which then reads Lift out | B |
| Flip a bagel | Click or tap it | F, for all three |
| Hold a bagel under | Drag it down | U, for all three |
| Switch the units | Choose "°C, g" or "°F, oz" | M |
| Get a new kettle | Press Start over | |

**Working the floor.** The floor is 56 cells long, and the water starts 28 deep. Polish takes out scratches and ridges. A press works the floor from at most three cells above it. Any higher, it stirs or takes a bagel, wherever it's dragged next. A drag that begins on the floor marks nothing while it's six cells or more above it, and goes on when it comes back. A quick drag is taken to go straight from each place to the next. The aim, a white frame, shows only where the tool would mark. The keys work wherever the pointer is.

**Taking a bagel.** A press holds a bagel where it is, even one that's falling, until the pointer has moved more than a cell and a half. Anything less is a click, which flips the bagel where it floats, and neither throws nor dunks it. U holds all three under until it's pressed again or one is grabbed, even by a click. U also takes over a bagel that's being dragged, and the dough's button ends any hold. Otherwise, only the finger that touched last can drag anything or let go of it. With no bagels, F and U do nothing.

**Starting over** keeps the units. It goes back to Scratch and a flame of 25%, clears the curve and the list of batches, and brings back the baked bagels.

## The rules

### Water and heat

1. Water, steam and escaped vapor always total what was poured.
2. All of the heat that was supplied is in the water, the metal, the steam or the dough, or was lost to the room.
3. Only the tap adds water, and only the cook or low water opens it. It lets in 1.5 g in each step, which is a sixtieth of a second, and stops at the brim.
4. Only the flame adds heat. The amount depends on its setting alone, and is none when it's out.
5. No click, drag or key moves any water or heat by itself, except that dough takes its heat with it when it's lifted out.

### Bubbles

6. A wet scratch bubbles above 103 °C, and wet smooth metal above 122 °C. A scratch never makes less steam than smooth metal that's just as hot, and no cell makes any at or below 100 °C.
7. Bubbles collapse in cool water, burst at the top in hot water, and merge when they overlap. Boiling water lets even the smallest that leaves the floor live.
8. A collapsing bubble returns exactly the heat that its steam took to form, less what it has already given back by shrinking.
9. All of the steam is on the floor or in a bubble, and is drawn at its size. While there are 968 bubbles, new steam waits on the floor.

### The film

10. There's never a film until the flame has been at 72% or more. Below that, wet metal stays under 155 °C unless a film has heated it, and scratching during a boil settles to the same boil as scratching first.
11. A flame of 72% starts a film on an untouched floor. If there are no ridges, a full flame blankets any floor, and one that's kept at 72% or more turns any film into a blanket. A blanket makes the metal hotter and the boil weaker, and outlasts the flame.
12. Below 72%, a film only forms within five cells of metal that's above 155 °C. Once it has drained and no metal is that hot, none forms.
13. A ridge stays wet, and so do three cells on each side. Elsewhere, a film never drains from metal that's above 230 °C. At 72% or more, it only drains within eight cells of a ridge.
14. After ten seconds below 72% with no ridges, a film goes one way at a time. It can only grow while some metal is above 230 °C and the flame is at 44% or more, and otherwise it can only drain.
15. Left alone over such a flame, a film goes for good or settles on red-hot metal within a minute, unless it's a blanket that's still cooling. With a ridge, its edges may go on wavering.

### Dough

16. A batch is three raw bagels at 20 °C, which replace any that are there, and are lifted out together. The three baked bagels that the kettle starts with take no heat, and don't cook.
17. A raw bagel has one temperature, and takes as much heat for each degree as 100 g of water. It trades heat only with the water around it, from hotter to colder, and soaks up none of the water. In a rolling boil, it reaches 85 °C in 8 to 20 seconds.
18. A bagel has a topped side, and a plain side that starts down. Both are wet while it's held wholly under. Neither is wet while it's clear of the water, even in a hop, and it then trades no heat. Otherwise just its lower side is wet. Under and clear mean that its middle is more than four cells from the surface.
19. A side counts its seconds while it's wet and its bagel is at 85 °C or more, at the same rate in any kind of boil, and never loses any.
20. A side is underdone until it reads 20 seconds, done while it reads 20 to 40, and overdone once it reads 41. Its color in the table follows that. Raw dough is pale and matte, a done side is plump and glossy, and an overdone one wrinkles.
21. A bagel is just right if both sides are done, and uneven if one is underdone and the other overdone. Otherwise it's like the side that isn't done. The panel lists the last three batches, newest first, with their verdicts, their seconds in the kettle and the vapor that escaped meanwhile.
22. The panel shows each bagel's temperature, each side's seconds, and which side is down. It says to flip a bagel when only its upper side is underdone, and to lift out once no side is.

### The panel

Its words may lag the kettle by a second and a half.

23. Water that holds ten bubbles isn't called still, and water with no bubble, film or new steam always is.
24. The name only changes to a rolling or a roaring boil while the water is at 95 °C or more, before rounding, and holds 30 bubbles or more. Water that falls short of either loses the name. It's then a simmer, unless it's still or shy, or has patches or a blanket.
25. Bubbles are only called shy if one has collapsed in the last two and a half seconds. They're only said to reach the top if one just has, or the water is at 99 °C. A steady boil keeps one name, though the faintest trickle can pass between still water and a simmer.
26. Cold dough knocks a boil or a simmer back. At 55%, it cools the water to about 97 °C, and more bubbles usually collapse than burst. The panel then says "A simmer", or rarely "Shy bubbles", for up to ten seconds.
27. The reason and the advice speak only of marks, steam, film and hot metal that the kettle has had within the last second. A rolling boil is credited to whichever makes more of its steam, the marks or the smooth metal. Metal is called red above 230 °C.
28. The reasons for patches and a blanket come first. Next comes the tap's cold water, while it runs and for ten seconds after it shuts, or until the water is back at 99 °C. If the tap opened by itself, the reason says that the water was low. Next comes wet dough that's more than ten degrees colder than the water.
29. For shy bubbles, the advice is to scratch while the floor has no ridges and fewer than ten scratches. Otherwise it's more flame if that's below half, and else patience. In a rolling boil with no dough, it includes adding some. It's never to dunk a bagel when there's none, nor to pour while the tap runs.
30. Each dot of the curve stands at the figures that it was read at. The scales start at 90 °C and end at 20 kW, and gain a labeled line whenever a dot needs one. Each line above 20 kW doubles the last, so an ordinary boil keeps at least a third of the scale.

### Figures and units

31. A fresh page is metric. The switch changes every temperature and weight at once, even in batches that are already listed, and M does so once however long it's held. Nothing in the kettle changes, and nor do kilowatts, seconds, the flame's percent, or the curve's lines and dots.
32. Temperatures are converted first, and then rounded to the nearest degree. But a bagel's degrees and a side's seconds are rounded down, so a bagel reads at least 85 °C, or 185 °F, exactly when it's hot enough to cook.
33. Weights are converted first too, at 28.349523125 g to the ounce, and rounded down to a tenth of a gram or a hundredth of an ounce. Steam or escaped vapor is rounded up where that's needed to make the figures add up.

## The limits

- It's a toy, and not a model to cook by. The stove is several times too strong, and steam takes 60 times the room of its water, where real steam takes 1,600.
- The tap's refill slows a batch. Dough that goes in just as the tap opens by itself can take about half a minute to start cooking.
- Still water over a polished floor can pass 100 °C, since nothing starts a bubble. It can read about 107 °C over a flame of 7%.
- A scratched floor may film at a lower flame than a polished one, since its bubbles crowd sooner.
- The kettle doesn't spill. A quick drag with Ridge across a glowing floor can swell the water past the rim for a moment.
- Only raw bagels can be lifted into the kettle's mouth, clear of the fiercest boil. The baked ones stop at its shoulder.
- There are no keys to stir, or to move or flip just one bagel.
- The smallest windows are 320 by 568 upright, and 568 by 320 sideways. From there up, in either unit, nothing in the panel overlaps, runs together, is cut short or scrolls sideways. Each figure stays on one line with its unit, except in a sentence, and "down" may go under its seconds.
- At 568 by 320, a cell and a half is only two or three pixels, so a tap can turn into a drag.

## What's proved

`stet prove` checks these for every input. The numbers are those of the rules above.

- **Water and heat.** None is ever mislaid, and only the tap and the flame add any to a kettle (1 to 5).
- **Bubbles.** Scratches and smooth metal start to bubble when they should, to within 0.002 degrees (6). That leaves out a cell in the step that a film covers or leaves it, and a kettle with under 2 g of water. The rest of rule 6 is proved of the formula for steam. A collapse returns its heat (8), and all of the steam is handed to the GPU at the size that was worked out for it (9).
- **The film.** There's none until the flame has been strong enough (10). Ridges stay wet, and over a strong flame a film only drains near one (13). The rest of rules 12 to 14 is proved of the film's own step.
- **Dough.** A bagel holds just the heat that the water gave it, which only goes from hotter to colder (17). Its wetness follows from where it lies (18), and a side's seconds from its wetness and heat (19). Doneness and verdicts agree with the seconds that are read, and a batch is listed ahead of the two before it (20 and 21).
- **The panel.** A name that breaks rule 23 lasts for four readings at most. Cool or quiet water never gains a boil's name, and loses it within a second and a half (24).
- **Figures.** A bagel's degrees are rounded down, and agree with when it cooks (32). The water's figures add up, and each is off by less than one in its last digit (33).
- **The hand.** A press that's too high never works the floor, and nor does a move that starts and ends too high. No finger but the last can drag or let go.

## What's only tested

`stet test` tries the rest on examples. That includes all that the page shows and draws, and what its buttons and keys do. It also includes these, which the proofs stop short of.

- **Water and heat.** The flame gives the right heat at each setting. The fiercest boil doesn't run dry in five minutes.
- **Bubbles.** They collapse, burst and merge when they should (7), warm the water where they are, have the right size, and wait for room.
- **The film.** It forms (11) and settles (15), and the kettle gives its step the right facts. Wet metal stays cool, however it's scratched (10).
- **Dough.** It trades with the right cells at the right pace, and the surface's height is right. Its looks and hints (22) are right, and so are a listed batch's seconds and vapor. No step comes between the last figures shown and lifting out.
- **The panel.** Four readings take about a second, and the water's temperature is right. A real boil gets its name, and other water gets the right one. Its words and its curve follow rules 25 to 30.
- **Figures.** The switch works (31), the other temperatures are rounded properly, and each bagel gets its own figure.
- **The hand.** A low press or drag marks the right cells, and the aim shows there. A click flips a bagel in place, and fingers are told apart.
- **Stopping.** An index out of range, or a sum that's too large, would stop the kettle, and none is met. The proofs are about steps that finish.

## The code

The code is in site/src. Start with `kettle.stet`, which steps each part in turn on the CPU. All of the water and heat are whole numbers in `ledger.stet`, and other code can only move them through its methods. The claims about a whole step are on `Kettle.step`, and those about who may pour or supply heat are at the top of `app.stet`. A claim or a slow model has its own figures, so that one slip can't change both it and the code.

- `floor.stet`, `bubbles.stet` and `film.stet` make and move the steam, and `hand.stet` carries out the cook's gestures.
- `batches.stet` has a batch, with its heat in `warming.stet` and its sides in `cooking.stet`. `progress.stet` reads it for `batch_panel.stet`.
- `gauges.stet` measures the kettle for `panel.stet`. `stages.stet` names the stage, `balance.stet` rounds the water's figures, and `units.stet` converts them.
- `draw/scene.stet` paints the kettle, with no images or meshes.
- A module's tests are beside it, and share `helpers.tests`. The page's tests are in `page/` by subject, and `app.tests` follows the walk-through above.

The page uses Stet's look, icons and shortcuts. The batch is a plain table, since extra/data_table would bring an opt-out from a safety check and 30 KB of download. The last batches are a plain list, since a table of them wouldn't fit the panel. There are no tooltips, toasts or dialogs, since the advice is always in view and nothing should cover the kettle.
