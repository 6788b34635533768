# Reviews

## 2027-01-09, at 92053e1

**What I tried**

- 80 random sessions of about seven minutes, with the flame, tools, tap, dough, U, F and the spoon. Nothing panicked, the water and the heat always added up, and the panel's words stayed true.
- 20 more below 72%, with no film and no side cooking below 185 °F. 160 films left over gentle flames, which all settled. Four floors at 18 steady flames, which each kept one name. Dough added every five seconds through a rolling boil.
- On the page: keys with the slider or a disabled Pour in focus, a drag that ends off the picture, a hidden tab, a lost GPU, Start over twice, 300 random steps, and four window sizes in °F.

### Bugs

**1. A bagel that's lifted out of the water by another goes on heating and cooking in the air.**

- *Input.* On a fresh page, set 55%, wait 85 seconds, press B, and catch the poppy bagel as it drops. Use it to push the sesame one to the left wall, slide under that, lift, and hold for 25 seconds. With `open_kitchen` and `point` from app.tests, press at (28, 42), and move every 100 ms in straight lines: to (28, 25) in 1 s, (13, 22) in 2 s, (10, 20) in 0.5 s, and (10, 28) in 2 s. The sesame bagel sometimes slips off, so other waits may take a few tries.
- *Right answer.* Its temperature and seconds stand still. README.md says that a bagel trades heat "only with the water around it", and that one held clear of the water has neither side wet.
- *What it did.* The sesame bagel sat under the kettle's shoulder, a bagel's height above the water. It went from 71 to 99 °C, and its plain side counted 21 seconds, turned glossy and was due a flip. The poppy bagel, below it and nearer the water, stayed at 59 °C and 0 seconds.
- *Also seen, in the kettle without the page.* A bagel that's flicked upward and let go counts as wet for its whole flight, about 0.75 s, though README.md says that one "falling toward" the water is dry. And in one random session, bagels piled up at a wall with no hand on them, and the top one counted as wet for 19 seconds while just clear of the water.

**2. On a small phone held sideways, the batch's table is garbled, and doesn't say which side is down.**

- *Input.* With a touch screen at 667 by 375, set 55%, add dough, wait 55 seconds, press M and F, wait 12 seconds, and scroll to the table.
- *Right answer.* README.md says that the panel has each bagel's temperature, each side's seconds, and which side is down. Its limits name no smallest window.
- *What it did.* The headings run together, and "Plain side" is printed over "Topped side". The first row reads "Se… 211 °|35 s 12 s …", with the F cut in half and the word "down" gone. Above it, the figures read "214 °F258 °F". At 844 by 390 it can all be read, though "Sesame" is cut short.

### For the owner to decide

- **A side that reads 40 seconds is nearly always overdone,** though the hint says "Boil each side for 20 to 40 s". README.md says that it "may be". Set 55%, wait 30 seconds, press B and U, and lift out when the sides read 40, 39 and 40. The verdicts are overdone, just right and overdone.
- **Dough can take up to 36 seconds to reach 85 °C,** and not 8 to 20, if it goes into a rolling boil around the time of a refill. Set 40%, wait 175 seconds, and add dough: the tap opens by itself, the boil dies, and the last bagel takes about 30. Away from a refill, it always took 8 to 20.
- **In ounces, escaped vapor can go down while the tap runs.** On a fresh page, press M, and press P a second later. It reads 0.00, 0.01 and then 0.00 oz. That's within README.md's rule for making the figures add up.
