# Reviews

## 2027-01-09, at 92053e1

**What I tried**

- 80 random sessions of about seven minutes, with the flame, tools, tap, dough, U, F and the spoon. Nothing panicked, the water and the heat always added up, and the panel's words stayed true.
- 20 more below 72%, with no film and no side cooking below 185 °F. 160 films left over gentle flames, which all settled. Four floors at 18 steady flames, which each kept one name. Dough added every five seconds through a rolling boil.
- On the page: keys with the slider or a disabled Pour in focus, a drag that ends off the picture, a hidden tab, a lost GPU, Start over twice, 300 random steps, and four window sizes in °F.

### Bugs

**1. A bagel that's lifted out of the water by another goes on heating and cooking in the air.**

- *Input.* On a fresh page, set 55%, wait 85 seconds, press B, and catch the poppy bagel as it drops. Use it to push the sesame one to the left wall, slide under that, lift, and hold for 25 seconds. With `open_kitchen` and `point` from app.tests, press at (28, 42), and move every 100 ms in straight lines: to (28, 25) in 1 s, (13, 22) in 2 s, (10, 20) in 0.5 s, and (10, 28) in 2 s. The sesame bagel sometimes slips off, so other waits may take a few tries.
- *Right answer.* Its temperature and seconds stand still. README.md says that a bagel trades heat "only with the water around it", and that one held clear of the water has neither side wet.
- *What it did.* The sesame bagel sat under the kettle's shoulder, a bagel's height above the water. It went from 71 to 99 °C, and its plain side counted 21 seconds, turned glossy and was due a flip. The poppy bagel, below it and nearer the water, stayed at 59 °C and 0 seconds.
- *Also seen, in the kettle without the page.* A bagel that's flicked upward and let go counts as wet for its whole flight, about 0.75 s, though README.md says that one "falling toward" the water is dry. And in one random session, bagels piled up at a wall with no hand on them, and the top one counted as wet for 19 seconds while just clear of the water.

**2. On a small phone held sideways, the batch's table is garbled, and doesn't say which side is down.**

- *Input.* With a touch screen at 667 by 375, set 55%, add dough, wait 55 seconds, press M and F, wait 12 seconds, and scroll to the table.
- *Right answer.* README.md says that the panel has each bagel's temperature, each side's seconds, and which side is down. Its limits name no smallest window.
- *What it did.* The headings run together, and "Plain side" is printed over "Topped side". The first row reads "Se… 211 °|35 s 12 s …", with the F cut in half and the word "down" gone. Above it, the figures read "214 °F258 °F". At 844 by 390 it can all be read, though "Sesame" is cut short.

### For the owner to decide

- **A side that reads 40 seconds is nearly always overdone,** though the hint says "Boil each side for 20 to 40 s". README.md says that it "may be". Set 55%, wait 30 seconds, press B and U, and lift out when the sides read 40, 39 and 40. The verdicts are overdone, just right and overdone.
- **Dough can take up to 36 seconds to reach 85 °C,** and not 8 to 20, if it goes into a rolling boil around the time of a refill. Set 40%, wait 175 seconds, and add dough: the tap opens by itself, the boil dies, and the last bagel takes about 30. Away from a refill, it always took 8 to 20.
- **In ounces, escaped vapor can go down while the tap runs.** On a fresh page, press M, and press P a second later. It reads 0.00, 0.01 and then 0.00 oz. That's within README.md's rule for making the figures add up.

## 2027-01-09, a second look, at d9720ec

**I found no new bug.** The code hasn't changed since the review above, so its two bugs are still open.

**What I tried**

- *The names.* Seven floors at each of the 101 flames, for a minute each. A name only changed as a film formed, or at the faintest trickle. Blankets broken by ridges at 15 spacings, over eight flames: the film may waver, but the name changed once at most.
- *The film.* 60 runs on floors with no ridges, at 72 to 80%, which all ended in a blanket. Blankets quenched or left alone over four flames. Four trips around the boiling curve, which lost no dot.
- *The dough.* Batches on four floors at six flames, at many water levels, which all reached 85 °C in 8 to 20 seconds unless the tap opened. A bagel held clear of the fiercest boil at the brim stayed dry, and U kept all six sides wet through a refill.
- *Long and rough use.* Six hours in one kettle, and 24 minutes of hard stirring. Nothing panicked, and after each of the six hours the water added up.
- *The page.* Eight window sizes from 320 by 568 up, and a window shrunk to nothing and back. In real Chromium with no GPU: Caps Lock, a held Enter, a double click, leaving and coming back, and a slowed processor. Its memory stayed level over a minute and a half of boiling.

### For the owner to decide

- **A quick click that's meant to flip a bagel can throw it up to the rim.** Set 0%, press B, wait five seconds, and click the top of the poppy bagel for 20 ms, at 60 frames a second. With `point` from app.tests, that's (28, 31). It flips, but half a second later it's level with the kettle's rim. A click of 100 ms only makes it hop. This is an everyday way into the flight that bug 1 above describes.
- **A stir that starts near the bottom works the floor, wherever it goes next.** On a fresh page, press in the water at (4, 5.5), and drag up to (16, 20.5) and across to (52, 20.5). The floor gains 13 scratches. The lowest fifth of the water counts as floor, and nearly a third when the water is low. README.md only says to drag the water to stir it, and to press on the floor to work it.
- **The fiercest boil is briefly called "Shy bubbles" or "A simmer",** just when a cook has done as the panel says. Set 100%, wait 15 seconds, and drag with Ridge. A second later it says "Shy bubbles" and "give it time", beside 49.7 kW, which is more than twice a roaring boil's heat. That lasts a second and a half. With a wait of 25 seconds, it says "A simmer" beside 50.0 kW.
- **Still water can read 107 °C, or 224 °F, with no word on why.** Drag with Polish, wait 45 seconds, set 7%, and wait two minutes. The panel says "Still water", and "Warm water just rises off it". Real water can overheat in a smooth pot too, but neither the panel nor README.md says so, and a cook expects a boil at 212.
