# Reviews

## 2027-01-08, of 21a99f4

**No bug was found.** All of this was tried on the built page, in Chromium:

- 1,900 skies, most with the sun peeping or hidden, against a separate model of clouds, outlines and clear lines. Reversing the puffs of 300 changed no stitch.
- 267 scribbles of all three sizes, each then unraveled if it had a thread, and one cloud of 500 puffs.
- 18 runs of 70 random steps, with animations on. Undoing all, redoing all and reloading each gave the expected SVG, byte for byte.
- Artwork that's cut short, damaged or one pixel large, and Undo of artwork that a second tab had cleared away.
- Saving and opening lines that look like markup, full storage, the keys, and touch at a phone's size.

### For the owner to decide

None of these breaks SPEC.md or README.md, but each could trouble an illustrator. A puff is (x, y, radius).

1. **The sun can be lost from sight, with no ring and no hint.** It counts as peeping in each of these, though none of its face can be seen. Should they have the ring?
   - Behind the hills: puffs (500, 2200, 300) and (700, 2200, 300), with the sun at (600, 2350).
   - Off the sheet: puffs (2000, 200, 260) and (2200, 200, 260), with the sun at (2100, 100). The page counts 8 stitches, which are all but off the sheet too.
   - In a pinhole: puffs of radius 250 at (2145, 1400), (2655, 1400), (2400, 1145) and (2400, 1655), with the sun at (2400, 1400). Nothing is sewn, and the page doesn't say why.
2. **A sun that shows only through a hole leaves the rest of the sky bare and shaded.** With six puffs of radius 200 in a ring 300 from the sun, the hole has 18 stitches and another cloud has none. The ticket says that the whole sky is in shadow only for a hidden sun, but SPEC.md asks for a clear line.
3. **An edge can be bare in full view of much of a peeping sun.** With the sun at (1000, 1500), and puffs (1000, 1780, 110), (2400, 1500, 100) and (3800, 1500, 150), the last has no stitch, though its top sees a third of the sun's rim. Raise the first puff to 1650, so that it covers more of the sun, and the last gains 6. That's the price of shadows that don't jump.
4. **Opening a file and then reloading loses the picture that it replaced.** The page doesn't ask first, and a reload ends Undo.
5. **A line that reads from right to left has its last mark at the wrong end.** In "שלום, עולם!" the "!" is drawn on the right, before the first word. README.md doesn't say whether such scripts are catered for.
6. **A small cloud on a peeping sun's face can't be dragged.** With puffs (2370, 1400, 60) and (2430, 1400, 60), and the sun at (2400, 1400), Move takes the sun. Ring them with eight puffs of radius 300, 500 from the sun, and their bead lies on the face too. Then a tap on it does nothing and a pull moves the sun, though Enter works.
7. **Dragging the sun is jerky among hundreds of clouds.** Without a GPU, a step took about 130 ms with 500 separate puffs, and 120 ms with 250 pairs. It took 34 ms with the opening clouds.
