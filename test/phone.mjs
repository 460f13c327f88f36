#!/usr/bin/env node
// Gets about the built page by finger, with flicks, which a page test doesn't have.
import assert from "node:assert/strict";
import { until, withChromium } from "./support/chromium.mjs";
import { openPhone, scrollingPatch, slide } from "./support/touch.mjs";

const opening = "4 clouds, 28 puffs, 89 stitches", title = "Clouds with Stitched Linings";
const scrolled = (tab) => tab.run(() => scrollY);

// How far the page has to scroll for the title or a button to show whole.
const distanceTo = (tab, label) => tab.run((label) => {
  const box = [...document.querySelectorAll("h1, button")].find((it) => it.textContent === label).getBoundingClientRect();
  return Math.min(box.top, 0) + Math.max(box.bottom - innerHeight, 0);
}, label);

async function swipeTo(tab, label) {
  for (let swipes = 0, distance; distance = await distanceTo(tab, label); swipes++) {
    const patch = await scrollingPatch(tab);
    assert(patch && swipes < 12, `${label} is out of reach, at ${await scrolled(tab)} pixels down`);
    await slide(tab, [[patch, [patch[0], patch[1] - 145 * Math.sign(distance)]]]);
  }
}

await withChromium(process.env.SITE, async (open) => {
  for (const [width, height] of [[800, 360], [568, 320], [667, 375], [740, 360], [780, 300], [844, 390]]) {
    console.log(`${width} by ${height}`);
    const tab = await openPhone(open, width, height);
    await slide(tab, [[[120, 62], [120, 2]]], { isFlick: true });
    assert(await scrolled(tab) > 0);
    for (const label of ["Undo", "Save as SVG", title]) await swipeTo(tab, label);
    assert.equal(await tab.tally(), opening);
    assert(await tab.run(() => [...document.querySelectorAll("button")].find((it) => it.textContent === "Undo").disabled));

    const [onScreen, before] = [await tab.sheetToScreen(), await scrolled(tab)];
    await slide(tab, [[onScreen(2000, 2100), onScreen(2700, 2150)]]);
    await until("a fifth cloud", async () => (await tab.tally()).startsWith("5 clouds"));
    assert.equal(await scrolled(tab), before);
    await tab.call("Page.close");
  }

  // Zooming in can put the sheet over the whole of any screen. Two fingers then get out again.
  const tab = await openPhone(open, 800, 360);
  const seen = () => tab.run(() => {
    const [box, { scale, offsetLeft, offsetTop, width, height }] = [document.querySelector("#sheet").getBoundingClientRect(), visualViewport];
    return { scale, isAllSheet: box.left <= offsetLeft && offsetLeft + width <= box.right && box.top <= offsetTop && offsetTop + height <= box.bottom };
  });
  await slide(tab, [[[360, 30], [290, 30]], [[440, 30], [510, 30]]]);
  await slide(tab, [[[400, 60], [400, -200]]]);
  assert((await seen()).isAllSheet);
  await slide(tab, [[[100, 200], [370, 200]], [[700, 200], [430, 200]]]);
  assert.deepEqual([await seen(), await tab.tally()], [{ scale: 1, isAllSheet: false }, opening]);

  // One finger still draws.
  await slide(tab, [[[40, 100], [40, 60]], [[40, 200], [40, 240]]]);
  await slide(tab, [[[400, 180], [600, 200]]]);
  assert((await seen()).scale > 1);
  await until("more puffs", async () => !(await tab.tally()).includes(" 28 puffs"));
});
