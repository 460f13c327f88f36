#!/usr/bin/env node
// Looks at the pixels of a peeping sun's silver and shadows, on the sheet and in both saved files.
import assert from "node:assert/strict";
import { withChromium } from "./support/chromium.mjs";
import { pixels, plainPng, screen } from "./support/images.mjs";

const white = [255, 255, 255];
const room = ([x, y], puffs) => Math.min(...puffs.map(([cx, cy, radius]) => Math.hypot(x - cx, y - cy) - radius));

// How many of the places round the sun's rim a place can see, with the puffs grown by `slack`.
function rimInView([x, y], [sunX, sunY], puffs, slack) {
  return Array.from({ length: 120 }, (_, i) => i * Math.PI / 60).filter((angle) => {
    const [across, down] = [sunX + 190 * Math.cos(angle) - x, sunY + 190 * Math.sin(angle) - y];
    return puffs.every(([cx, cy, radius]) => {
      const share = Math.max(0, Math.min(1, ((cx - x) * across + (cy - y) * down) / (across ** 2 + down ** 2)));
      return Math.hypot(x + share * across - cx, y + share * down - cy) > radius + slack;
    });
  }).length;
}

await withChromium(process.env.SITE, async (open) => {
  const tab = await open(), sun = [2400, 1150];

  // The page is from x 1200 to 3600, and a pixel of it is two units.
  const inFile = (image) => (x, y) => image.at(Math.floor((x - 1200) / 2), Math.floor(y / 2));
  const files = async () => [inFile(await pixels(tab, [await tab.savePng()], 1200, 1500)), inFile(await pixels(tab, [await tab.saveSvg()], 1200, 1500))];
  await tab.begin([[2400, 1500, 400]], sun);
  await tab.useArtwork(plainPng(1200, 1500, white));
  const lining = await tab.run(() => document.querySelector(".lining").getAttribute("d"));
  const stitches = lining.split("M").slice(1).map((it) => it.split(/[ L]/).map(Number));
  assert(stitches.length >= 8);

  // Near its bite, a stitch's dark edge is darker than any felt.
  for (const at of await files()) for (const [, , x, y] of stitches) {
    const around = Array.from({ length: 121 }, (_, i) => at(x + 2 * (i % 11) - 10, y + 2 * Math.floor(i / 11) - 10));
    assert(around.some(([red, , , alpha]) => alpha === 255 && red < 160), `the stitch at ${x}, ${y}`);
  }

  // Open sky is in shadow if it sees none of the face, and isn't if it sees a good part.
  for (const puffs of [
    [[2400, 1500, 400], [1600, 600, 200], [3000, 500, 120]],
    [[2400, 1150, 150], [2400, 2000, 300], [1800, 900, 200]],
  ]) {
    await tab.begin(puffs, sun);
    await tab.useArtwork(plainPng(1200, 1500, white));
    const [, inSvg] = await files();
    const onSheet = await screen(tab);
    const tried = { shaded: 0, lit: 0 };
    for (let y = 25; y < 3000; y += 50) for (let x = 1225; x < 3600; x += 50) {
      if (room([x, y], [...puffs, [...sun, 330]]) < 60) continue;
      const kind = rimInView([x, y], sun, puffs, -8) === 0 ? "shaded" : rimInView([x, y], sun, puffs, 8) >= 18 ? "lit" : null;
      if (!kind) continue;
      tried[kind]++;
      for (const at of [inSvg, onSheet]) assert(Math.abs(at(x, y)[0] - (kind === "lit" ? 255 : 221)) <= 2, `${x}, ${y} is ${kind}`);
    }
    assert(tried.shaded > 200 && tried.lit > 200);
  }
});
