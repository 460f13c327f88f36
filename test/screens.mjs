#!/usr/bin/env node
// On touch screens of many shapes, a finger can always scroll the page, and so get to every control.
import assert from "node:assert/strict";
import { withChromium } from "./support/chromium.mjs";
import { openPhone, resize, scrollingPatch } from "./support/touch.mjs";

// A browser's bars can leave the page less than the 300 pixels that the screen has.
const widths = [300, 320, 390, 420, 480, 568, 667, 740, 800, 801, 844, 1024, 1366];
const heights = [220, 300, 320, 360, 390, 480, 540, 579, 600, 800, 1024];

// The controls that a finger can't land on, once they're scrolled to.
const coveredControls = (tab) => tab.run(() => [...document.querySelectorAll("button, textarea, [role=switch]")].filter((it) => {
  it.scrollIntoView({ block: "center", behavior: "instant" });
  const box = it.getBoundingClientRect();
  return !it.disabled && !it.contains(document.elementFromPoint(box.x + box.width / 2, box.y + box.height / 2));
}).map((it) => it.textContent));

// Returns false if the page doesn't go that far.
const scrollTo = (tab, top) => tab.run((top) => { scrollTo({ top, behavior: "instant" }); return scrollY === top; }, top);

await withChromium(process.env.SITE, async (open) => {
  const tab = await openPhone(open, 390, 844), stuck = [], covered = [];
  for (const width of widths) for (const height of heights) {
    await resize(tab, width, height);
    for (const label of await coveredControls(tab)) covered.push(`${label} at ${width} by ${height}`);

    // The sheet leaves the least room when it's in the middle of the screen.
    await scrollTo(tab, 0);
    const box = await tab.sheetBox(), tops = [Math.round(box.y + (box.height - height) / 2)];
    for (let top = 0; top < box.bottom; top += 50) tops.push(top);
    for (const top of tops) {
      if (await scrollTo(tab, top) && !await scrollingPatch(tab)) {
        stuck.push(`${width} by ${height}`);
        break;
      }
    }
  }
  assert.deepEqual({ stuck, covered }, { stuck: [], covered: [] });
});
