#!/usr/bin/env node
// Looks at where each letter of the story's line is drawn, on the sheet and in the saved SVG.
import assert from "node:assert/strict";
import { until, withChromium } from "./support/chromium.mjs";
import { plainPng } from "./support/images.mjs";

const lineIn = (tab) => tab.run(() => document.querySelector("textarea").value);
const fieldDirection = (tab) => tab.run(() => getComputedStyle(document.querySelector("textarea")).direction);

async function write(tab, line) {
  await tab.run(() => { const field = document.querySelector("textarea"); field.focus(); field.select(); });
  await tab.call("Input.insertText", { text: line });
  await until("the line", () => tab.run((line) => document.querySelector(".caption").textContent === line.replaceAll("\n", " "), line));
}

// For each row, its characters from left to right without the spaces, and where it starts and ends.
const rowsOf = (tab) => tab.run(() => {
  const caption = document.querySelector(".caption");
  return (caption.children.length ? [...caption.children] : [caption]).map((row) => {
    const range = new Range(), node = [...row.childNodes].find((it) => it.nodeType === Node.TEXT_NODE && it.data);
    const letters = [...node.data.matchAll(/\S/gu)].map(({ 0: letter, index }) => {
      range.setStart(node, index);
      range.setEnd(node, index + letter.length);
      return { letter, x: range.getBoundingClientRect().x };
    });
    const { x, width } = row.getBBox();
    return { seen: letters.sort((a, b) => a.x - b.x).map((it) => it.letter).join(""), left: x, right: x + width };
  });
});

await withChromium(process.env.SITE, async (open) => {
  const [tab, viewer, stranger] = [await open(), await open(), await open()];

  // The rows on the sheet, and those in the saved file, which opens again with the same line.
  async function drawings(line) {
    await write(tab, line);
    const file = await tab.saveSvg();
    await stranger.choose("svg", file);
    await until("the same line", async () => await lineIn(stranger) === line);
    await viewer.call("Page.navigate", { url: `data:image/svg+xml;base64,${file.toString("base64")}` });
    await until("the file", () => viewer.run((line) => document.querySelector(".caption")?.textContent === line, line).catch(() => false));
    return [await rowsOf(tab), await rowsOf(viewer)];
  }

  for (const [line, seen, direction] of [
    ["שלום, עולם!", "!םלוע,םולש", "rtl"],
    ["صباح الخير.", ".ريخلاحابص", "rtl"],
    ["3 עננים!", "!םיננע3", "rtl"],
    ["Hello, עולם!", "Hello,םלוע!", "ltr"],
    ["123!", "123!", "ltr"],
  ]) {
    for (const rows of await drawings(line)) assert.deepEqual(rows.map((it) => it.seen), [seen]);
    assert.equal(await fieldDirection(tab), direction);
  }

  // The page is from x 1900 to 2900.
  await tab.useArtwork(plainPng(1000, 3000, [255, 255, 255]));
  for (const rows of await drawings("כל בוקר הוציאה השמש את כלי התפירה שלה, and sewed and sewed!")) {
    assert(rows.length > 2 && rows.every((it) => 1900 < it.left && it.right < 2900));
    assert.match(rows.at(-1).seen, /^![a-z]+$/);
  }
});
