#!/usr/bin/env node
// Takes the largest artwork and a full sky through the built page, and has two tabs choose artwork
// at once.
import assert from "node:assert/strict";
import { randomFillSync } from "node:crypto";
import { sleep, until, withChromium } from "./support/chromium.mjs";
import { plainPng, png, sidesOf } from "./support/images.mjs";

async function timed(what, work) {
  const start = Date.now(), result = await work();
  console.log(`${what}: ${Date.now() - start} ms`);
  return result;
}

const artworkIn = (svg) => Buffer.from(svg.toString().split(";base64,")[1].split('"')[0], "base64");

// The median time between frames, while the sun is dragged to and fro from (1900, 450).
async function frameTime(tab) {
  const onScreen = await tab.sheetToScreen(), times = [];
  const mouse = (type, x) => tab.mouse(type, onScreen(x, 450));
  await mouse("mousePressed", 1900);
  for (let i = 1; i <= 60; i++) {
    const start = performance.now();
    await mouse("mouseMoved", 1900 + 40 * Math.min(i, 60 - i));
    times.push(performance.now() - start);
  }
  await mouse("mouseReleased", 1900);
  return times.sort((a, b) => a - b)[30];
}

await withChromium(process.env.SITE, async (open) => {
  const [tab, stranger] = [await open(), await open()];
  const overHills = await frameTime(tab);
  const fullSky = Array.from({ length: 500 }, (_, i) => [300 + (i % 10) * 460 + Math.floor(i / 50) * 15, 900 + (Math.floor(i / 10) % 5) * 340, 90]);

  // A row of puffs is either below the sun's path, or over its face all along it.
  const row = (y) => Array.from({ length: 10 }, (_, i) => [1850 + 150 * i, y, 120]);
  const inFullSky = async (y) => { await stranger.begin([...row(y), ...fullSky.slice(10)], [1900, 450]); return frameTime(stranger); };
  const [clear, peeping] = [await inFullSky(770), await inFullSky(530)];
  console.log(`A frame in a full sky: ${peeping.toFixed(1)} ms if the sun peeps, and ${clear.toFixed(1)} ms if it's clear`);
  assert(peeping < 2 * clear + 17);

  for (const [width, height, puffs] of [[8000, 4000, null], [8000, 8000, fullSky]]) {
    const noise = Math.floor(18_000_000 / height);
    const artwork = png(width, height, (row) => randomFillSync(row, 0, noise), 20_000_000);
    if (puffs) await tab.begin(puffs, [1900, 450]);
    await timed(`Choose ${width} by ${height}`, () => tab.useArtwork(artwork));
    await timed("Reload", () => tab.reload().then(tab.artworkShows));
    if (!puffs) {
      const overArtwork = await frameTime(tab);
      console.log(`A frame of a drag: ${overArtwork.toFixed(1)} ms, and ${overHills.toFixed(1)} ms over the hills`);
      assert(overArtwork < 2 * overHills + 17);
    }

    assert.deepEqual(sidesOf(await timed("Save the PNG", tab.savePng)), [width, height]);
    const svg = await timed("Save the SVG", tab.saveSvg);
    assert(artworkIn(svg).equals(artwork));
    await stranger.begin([], [200, 200]);
    await timed("Open it", () => stranger.choose("svg", svg).then(stranger.artworkShows));
    assert((await stranger.saveSvg()).equals(svg));
  }

  // Either choice may win, but its file has to be there.
  const first = await open(), tabs = [first, await open(first)];
  for (let round = 0; round < 5; round++) {
    await Promise.all(tabs.map((it, i) => it.choose("png", plainPng(100 + 10 * round + i, 100, [0, 0, 0]))));
    await until("a choice", () => first.run((least) => JSON.parse(localStorage.picture ?? "{}").painting?.width >= least, 100 + 10 * round));
    await sleep(500);
    await first.reload();
    assert(await first.artworkShows() >= 100 + 10 * round);
  }
});
