# Watching the Pot Boil

A copper kettle on a gas flame, cut away so that you can see why one kind of boiling differs from another. Its first bubbles collapse in the cool water. Later ones reach the top and jostle three bagels. Too much heat joins them into a film, under which the floor glows while the boil dies down, until you add ridges to bring the water back. A panel names each stage, and plots the boiling curve as you explore it.

The floor starts with three scratches, so that there's something to see. Polish takes them out.

    stet run     # serves it at http://127.0.0.1:8080, for a browser that has WebGPU
    stet prove
    stet test

| To | Do this | Or press |
|-|-|-|
| Set the flame | Move the slider | ↑ ↓ |
| Choose a tool | Scratch, Ridge or Polish | 1 2 3 |
| Work the floor | Press on it, or drag along it | A and D to aim, S to mark |
| Add cold water | Press Pour, or the tap. It stops at the brim, and opens by itself when the water is low | P |
| Stir, or dunk a bagel | Drag it | |

## Its rules

**Proved.** All of the water and heat are whole numbers in `ledger.stet`, and other code can only move them through its methods.

- Water, steam and escaped vapor always total what was poured. So do the rounded figures that the panel is given.
- All of the heat that was supplied is in a cell, in the steam, or lost to the room.
- A collapsing bubble returns exactly the heat that its steam took to form, whatever has happened to the rest of the kettle meanwhile. Growing and shrinking trade heat at that same rate, and merging loses no steam. That a bubble on the screen is collapsed by this rule is only tested.
- A scratched cell's rule starts making steam at least 15 degrees below a smooth one's, and never makes less. No cell's rule makes any at or below 100 °C.
- The film's rule starts none over a flame of 65% or less, however many bubbles there are, unless some metal is overheated (above 155 °C). That such a flame never overheats wet metal is only tested.

**Only tested.** What decides when and where those moves are made is floating-point physics, and no more of it is proved. Tests check these things:

- The floor applies those rules, so scratches start at 103 °C and smooth metal at 122.
- All of the ledger's steam is on the floor or in a bubble. Bubbles collapse in cool water, and burst at the top in hot.
- A film comes from too much heat: a flame of 72% or more, or metal nearby that an earlier film has overheated. So no scratching, ridging or polishing makes one over a gentle flame, and a drag with Scratch during the boil settles to the boil that it gives when it's made first.
- A full flame blankets any floor that has no ridges. A film makes the metal hotter and the boil weaker, and outlasts the flame that made it. A ridge keeps three cells wet on each side.
- The panel's reason and advice speak only of what the kettle has, or had within the last second. A rolling boil is credited to whichever makes more of its steam, the marks or the smooth metal, and metal is called red above 230 °C.
- Each dot of the boiling curve stands at the figures that it was read at. The scales start at 90 °C and end at 20 kW, and gain a labeled line whenever a dot needs one, until you start over. Each line above 20 kW doubles the last, so an ordinary boil keeps at least a third of the scale.
- The kettle doesn't boil dry in five minutes at its fiercest.
- The picture has each kind of thing in its place, and the controls and the panel work.

It's a toy, and not a model to cook by. The stove is several times too strong, and steam takes 60 times the room of its water where the real thing takes 1,600.

## The code

It's in site/src. Start with `kettle.stet`, which steps each part in turn on the CPU. `draw/scene.stet` paints it, with no images or meshes, and keeps nothing between frames. `gauges.stet` and `signs.stet` read it for the panel, and `chart.stet` has the curve's scales.

The page uses Stet's look, icons and shortcuts. It leaves out tooltips, toasts and dialogs, since the panel's advice is always in view and nothing should cover the kettle.
