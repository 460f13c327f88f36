# Reviews

## 2027-01-08, of 21a99f4

**No bug was found.** All of this was tried on the built page, in Chromium:

- 1,900 skies, most with the sun peeping or hidden, against a separate model of clouds, outlines and clear lines. Reversing the puffs of 300 changed no stitch.
- 267 scribbles of all three sizes, each then unraveled if it had a thread, and one cloud of 500 puffs.
- 18 runs of 70 random steps, with animations on. Undoing all, redoing all and reloading each gave the expected SVG, byte for byte.
- Artwork that's cut short, damaged or one pixel large, and Undo of artwork that a second tab had cleared away.
- Saving and opening lines that look like markup, full storage, the keys, and touch at a phone's size.

### For the owner to decide

None of these breaks SPEC.md or README.md, but each could trouble an illustrator. A puff is (x, y, radius).

1. **The sun can be lost from sight, with no ring and no hint.** It counts as peeping in each of these, though none of its face can be seen. Should they have the ring?
   - Behind the hills: puffs (500, 2200, 300) and (700, 2200, 300), with the sun at (600, 2350).
   - Off the sheet: puffs (2000, 200, 260) and (2200, 200, 260), with the sun at (2100, 100). The page counts 8 stitches, which are all but off the sheet too.
   - In a pinhole: puffs of radius 250 at (2145, 1400), (2655, 1400), (2400, 1145) and (2400, 1655), with the sun at (2400, 1400). Nothing is sewn, and the page doesn't say why.
2. **A sun that shows only through a hole leaves the rest of the sky bare and shaded.** With six puffs of radius 200 in a ring 300 from the sun, the hole has 18 stitches and another cloud has none. The ticket says that the whole sky is in shadow only for a hidden sun, but SPEC.md asks for a clear line.
3. **An edge can be bare in full view of much of a peeping sun.** With the sun at (1000, 1500), and puffs (1000, 1780, 110), (2400, 1500, 100) and (3800, 1500, 150), the last has no stitch, though its top sees a third of the sun's rim. Raise the first puff to 1650, so that it covers more of the sun, and the last gains 6. That's the price of shadows that don't jump.
4. **Opening a file and then reloading loses the picture that it replaced.** The page doesn't ask first, and a reload ends Undo.
5. **A line that reads from right to left has its last mark at the wrong end.** In "שלום, עולם!" the "!" is drawn on the right, before the first word. README.md doesn't say whether such scripts are catered for.
6. **A small cloud on a peeping sun's face can't be dragged.** With puffs (2370, 1400, 60) and (2430, 1400, 60), and the sun at (2400, 1400), Move takes the sun. Ring them with eight puffs of radius 300, 500 from the sun, and their bead lies on the face too. Then a tap on it does nothing and a pull moves the sun, though Enter works.
7. **Dragging the sun is jerky among hundreds of clouds.** Without a GPU, a step took about 130 ms with 500 separate puffs, and 120 ms with 250 pairs. It took 34 ms with the opening clouds.

## 2027-01-08, of 483beb9

**Two bugs were found, one of them slight.** This review looked where the last one didn't. All of it was tried on the built page, in Chromium, with touch and pen emulated:

- Windows from 320 to 3840 pixels wide, phones held sideways, dark mode and forced colors.
- 21 JPEGs and PNGs: all eight turns and mirrorings, recorded resolutions, clear, gray, 16-bit and paletted. Each was compared on the sheet and in the SVG, and then opened in another browser.
- The largest SVG as a document of its own, and saved SVGs with a byte order mark or CRLF, or inside another SVG.
- Typing by an input method, half an emoji, wide lines on four shapes of page, and the keys with Caps Lock or a Russian layout.
- A second mouse button in a drag, letting go off the sheet, interrupting a pull, blocked storage, and going Back to a tab that missed a change.
- A scribble of 3,000 points, and a rub of 1,200 among 500 puffs. Neither was slow.

### Bugs

1. **On a phone held sideways, the page gets stuck on the sheet, with every control out of reach.**
   - Input: a first visit on a touch screen of 800 by 360. Flick up on the title, 60 pixels at 1,000 a second, to get to the tools. Then swipe up, and swipe down.
   - Right answer: the page can still be scrolled to Undo, the tools and Save. The tickets ask that the controls fit on a phone, and any owner would want them reachable.
   - What it did: it came to rest 192 pixels down, with the sheet over the whole screen. Neither swipe scrolled it. Each drew a cloud instead, so 4 clouds of 28 puffs became 3 of 42, with Undo off the screen. A reload came back to the same place, kept the stray clouds and ended Undo. With the sheet over the screen, two fingers and a pinch only draw too. Turning the phone upright gets out.
   - Dragging the title up off the screen sticks in the same way at 568 by 320, 667 by 375, 740 by 360 and 780 by 300. Only a harder flick from the title gets past the sheet. At 844 by 390 and 915 by 412, the page scrolls as it should.
2. **"Clear sky" drops a thread that's pulling itself.**
   - Input: on a first visit, press Enter on "Pull thread 1", and click "Clear sky" at once, before the thread is out. Then Undo once.
   - Right answer: 6 clouds, with the pulled one parted. README.md says that such a thread "comes out at once if you begin something else", and with "Scribble one for me" in place of "Clear sky" there are 6.
   - What it did: 4 clouds and 89 stitches, as if the thread had never been pulled.

### For the owner to decide

The last review's seven cases are still open. These are new.

1. **After typing, a finger's scribble leaves the keys in the story's field.** Type "rain" over the line, scribble by touch, and press Ctrl+Z. The cloud stays, and the line goes back to what it was. After a mouse or a pen, the cloud is undone.
2. **Over artwork, a cloud's pieces can drift off the page.** Over 1200 by 1500 and 3000 by 3000 artwork, 16 clouds as wide as the page parted into 57 pieces. Nine had their middles in the margin, so the saved files would cut them off. None was wholly off the page.
3. **An empty sky can be called too full.** Shade in the whole sky with one Wispy scribble. The page drops it, and says "Rub out a cloud to make room", though there's none.
4. **The PNG doesn't carry the artwork's resolution.** Over a PNG that's marked as 300 dots an inch, it has the same pixels and no such mark. A program that places files by their printed size may not line them up. None was tried.
5. **A saved SVG with another image ahead of its artwork opens with that image, and no warning.** It was put inside another SVG, after a logo of 20 by 20 pixels, and the logo became the artwork. A logo after the artwork is ignored.
6. **"Save clouds as PNG" says only "Something went wrong" if anything has added an attribute to the clouds.** An extension that recolors pages may do that. This was tried by adding `data-darkreader-inline-fill` by hand, and not with an extension.
7. **Two promises about artwork fail on input that an illustrator is unlikely to have,** so they aren't counted as bugs.
   - A line of 30 "‱" or 40 "Ǆ" runs off the page. The first is 3,800 units wide on a page of 2,400. This machine has no fonts for wide scripts such as Tamil, so those weren't tried.
   - A JPEG of 600 by 400, whose EXIF gives 144 by 72 dots an inch and a size of 300 by 400, fills the page on the sheet but looks different in the saved SVG.
