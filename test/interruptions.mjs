#!/usr/bin/env node
// Does what a page test can't: leaves the window and uses the right button in a real browser, and
// chooses artwork while other artwork is still being read.
import assert from "node:assert/strict";
import { until, withChromium } from "./support/chromium.mjs";
import { plainPng } from "./support/images.mjs";

const sunPlace = (tab) => tab.run(() => document.querySelector(".sun").getAttribute("transform"));
const artworkWidth = (tab) => tab.run(() => document.querySelector(".paper img")?.naturalWidth);

// Returns false if the button is disabled.
const undo = (tab) => tab.run(() => {
  const button = [...document.querySelectorAll("button")].find((it) => it.textContent === "Undo");
  const isEnabled = !button.disabled;
  button.click();
  return isEnabled;
});

await withChromium(process.env.SITE, async (open) => {
  const tab = await open(), onScreen = await tab.sheetToScreen();

  // Leaving the window puts back a sun that's held.
  await tab.mouse("mousePressed", onScreen(1900, 450));
  await tab.mouse("mouseMoved", onScreen(2500, 450));
  await until("the sun to move", async () => await sunPlace(tab) === "translate(2500 450)");
  await tab.run(() => dispatchEvent(new Event("blur")));
  await tab.mouse("mouseReleased", onScreen(2500, 450));
  assert.equal(await sunPlace(tab), "translate(1900 450)");

  // The right button doesn't draw.
  await tab.mouse("mousePressed", onScreen(2000, 2100), "right");
  await tab.mouse("mouseMoved", onScreen(2700, 2150), "right");
  await tab.mouse("mouseReleased", onScreen(2700, 2150), "right");
  assert.equal(await tab.tally(), "4 clouds, 28 puffs, 89 stitches");
  assert(!await undo(tab));

  // Files take effect in the order that they were chosen, though the second is much quicker to read.
  const other = await open(), [large, small] = [plainPng(8000, 8000, [255, 0, 0]), plainPng(30, 10, [0, 0, 255])];
  await other.choose("png", large);
  await other.choose("png", small);
  await until("the second artwork", async () => await artworkWidth(other) === 30);
  assert(await undo(other));
  await until("the first artwork", async () => await artworkWidth(other) === 8000);
  assert(await undo(other));
  await until("the hills", () => other.run(() => !!document.querySelector("#gingham")));
  assert(!await undo(other));
});
