#!/usr/bin/env node
// Looks at the pixels of the sheet, the PNG and the SVG, which a page test can't.
import assert from "node:assert/strict";
import { withChromium } from "./support/chromium.mjs";
import { pixelOf, pixels, plainPng, screen, sidesOf, turnedJpeg } from "./support/images.mjs";

const teal = [20, 140, 150];
const isNear = (color, other) => other.every((level, i) => Math.abs(level - color[i]) < 6);

await withChromium(process.env.SITE, async (open) => {
  const tab = await open();

  // The PNG has the artwork's size, and the cloud alone.
  const upright = [[1200, 1500], [[300, 500], [300, 645]], [[300, 657], [300, 100], [300, 1200]]];
  for (const [artwork, sides, opaque, clear] of [
    [plainPng(1200, 1500, teal), ...upright],
    [await turnedJpeg(tab), ...upright],
    [plainPng(6000, 3000, teal), [6000, 3000], [[2250, 875], [2250, 1245]], [[2250, 1262]]],
    [null, [4800, 3000], [[1800, 1290]], [[1800, 1310], [2400, 2900]]],
  ]) {
    await tab.begin([[1800, 1000, 300]], [1800, 200]);
    if (artwork) await tab.useArtwork(artwork);
    assert.equal(await tab.tally(), "1 cloud, 1 puff, 17 stitches");
    const file = await tab.savePng();
    assert.deepEqual(sidesOf(file), sides);
    for (const place of opaque) assert.equal((await pixelOf(tab, file, ...place))[3], 255, `${sides} at ${place}`);
    for (const place of clear) assert.equal((await pixelOf(tab, file, ...place))[3], 0, `${sides} at ${place}`);
  }

  // A photo is turned, on the sheet and in the SVG.
  await tab.begin([], [200, 200]);
  await tab.useArtwork(await turnedJpeg(tab));
  const [turned, turnedFile] = [await screen(tab), await pixels(tab, [await tab.saveSvg()], 120, 150)];
  for (const x of [1230, 3570]) assert(isNear(turned(x, 30), [255, 0, 0]) && isNear(turned(x, 2970), [0, 255, 0]));
  for (const x of [1, 118]) assert(isNear(turnedFile.at(x, 1), [255, 0, 0]) && isNear(turnedFile.at(x, 148), [0, 255, 0]));

  // The artwork has its own colors right up to the margin, whose cloud and sun are in neither file.
  await tab.begin([[700, 1500, 300], [2400, 1500, 200]], [200, 1500], false);
  await tab.useArtwork(plainPng(1200, 1500, teal));
  const seen = await screen(tab);
  for (const place of [[1210, 1500], [3590, 10], [2000, 2990]]) assert.deepEqual(seen(...place), teal);
  for (const place of [[1190, 300], [3610, 300]]) assert(!isNear(seen(...place), teal));
  assert(seen(700, 1500)[0] < seen(2400, 1500)[0] - 40, "the margin is dimmed");
  const [inPng, inSvg] = [await pixels(tab, [await tab.savePng()], 1200, 1500), await pixels(tab, [await tab.saveSvg()], 1200, 1500)];
  assert.deepEqual(inPng.at(600, 750).slice(0, 3), seen(2400, 1500));
  for (let y = 0; y < 1500; y++) for (let x = 0; x < 1200; x++) {
    const distance = Math.hypot(x + 0.5 - 600, y + 0.5 - 750);
    if (distance < 101) assert(inPng.at(x, y)[3] === 255 && !isNear(inSvg.at(x, y), teal));
    if (distance > 104) assert(inPng.at(x, y)[3] === 0 && isNear(inSvg.at(x, y), teal));
  }

  // Over artwork of an awkward size, the PNG matches the drawing as the browser draws it. A shift of
  // one pixel changes a stitch's edge by over 100 levels.
  const artwork = plainPng(1237, 1811, teal);
  const wreath = [0, 1, 2, 3, 4, 5, 6, 7].map((i) => [2400 + Math.round(450 * Math.cos(i * 0.785)), 1200 + Math.round(450 * Math.sin(i * 0.785)), 230]);
  await tab.begin([...wreath, [1400, 2300, 300], [1700, 2250, 200], [3400, 150, 250]], [500, 600], false);
  await tab.useArtwork(artwork);
  const laidOver = await pixels(tab, [artwork, await tab.savePng()], 1237, 1811);
  const drawn = await pixels(tab, [await tab.saveSvg()], 1237, 1811);
  const worst = (shift) => drawn.data.reduce((most, level, i) => Math.max(most, Math.abs(level - (laidOver.data[i + shift] ?? level))), 0);
  console.log(`The PNG differs from the drawing by at most ${worst(0)} levels, and by ${worst(4)} if it's shifted.`);
  assert(worst(0) < 50 && worst(4) > 100);
});
