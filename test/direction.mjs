#!/usr/bin/env node
// Looks at where each letter of the story's line is drawn, on the sheet and in the saved SVG.
import assert from "node:assert/strict";
import { until, withChromium } from "./support/chromium.mjs";
import { plainPng } from "./support/images.mjs";

const lineIn = (tab) => tab.run(() => document.querySelector("textarea").value);
const fieldDirection = (tab) => tab.run(() => getComputedStyle(document.querySelector("textarea")).direction);

async function write(tab, line) {
  await tab.run(() => { const field = document.querySelector("textarea"); field.focus(); field.select(); });
  await tab.call("Input.insertText", { text: line });
  await until("the line", () => tab.run((line) => document.querySelector(".caption").textContent === line.replaceAll("\n", " "), line));
}

// For each row, its characters from left to right without the spaces, and where it starts and ends.
// With a direction, `expected` has them as HTML sets that row alone in that direction.
const rowsOf = (tab, dir) => tab.run((dir) => {
  function leftToRight(row) {
    const range = new Range(), node = [...row.childNodes].find((it) => it.nodeType === Node.TEXT_NODE && it.data);
    const letters = [...node.data.matchAll(/\S/gu)].map(({ 0: letter, index }) => {
      range.setStart(node, index);
      range.setEnd(node, index + letter.length);
      return { letter, x: range.getBoundingClientRect().x };
    });
    return letters.sort((a, b) => a.x - b.x).map((it) => it.letter).join("");
  }

  function inHtml({ textContent }) {
    const row = document.body.appendChild(Object.assign(document.createElement("pre"), { dir, textContent }));
    row.style.cssText = `direction: ${dir}; white-space: pre`;
    const order = leftToRight(row);
    row.remove();
    return order;
  }

  const caption = document.querySelector(".caption");
  return (caption.children.length ? [...caption.children] : [caption]).map((row) => {
    const { x, width } = row.getBBox();
    return { seen: leftToRight(row), expected: dir && inHtml(row), left: x, right: x + width };
  });
}, dir);

const words = { ltr: ["sun", "sewed", "солнце", "ήλιος"], rtl: ["שמש", "עננים", "صباح", "خورشید", "ߕߟߋ"] };
const others = ["3", "1984", "٣", "!", "?", "؟", "...", "—", "“", "🐑"], between = [" ", " ", ", ", "! ", "\n", "-"];

let seed = 1;
const pick = (choices) => choices[(seed = seed * 48271 % 2147483647) % choices.length];

// A line of words and marks, and the direction of its first word.
function randomLine() {
  const parts = Array.from({ length: pick([1, 2, 4, 7, 11]) }, () => pick(pick([words.ltr, words.rtl, others])));
  const first = parts.find((it) => !others.includes(it));
  return [parts.reduce((line, part) => line + pick(between) + part), words.rtl.includes(first) ? "rtl" : "ltr"];
}

// Of a sample of Unicode's letters, those that turn the field otherwise than the browser would.
const misreadLetters = (tab) => tab.run(async () => {
  const [field, probe] = [document.querySelector("textarea"), Object.assign(document.createElement("p"), { dir: "auto" })];
  const misread = [];
  for (let code = 0; code < 0x1f000; code += 31) {
    const letter = String.fromCodePoint(code);
    if (!/\p{L}/u.test(letter) || /\p{Ideographic}|\p{Script=Hangul}/u.test(letter)) continue;
    probe.textContent = field.value = letter;
    field.dispatchEvent(new InputEvent("input", { bubbles: true }));
    while (document.querySelector(".caption").textContent !== letter) await new Promise((resolve) => setTimeout(resolve));
    if (field.matches(":dir(rtl)") !== probe.matches(":dir(rtl)")) misread.push(code.toString(16));
  }
  return misread;
});

await withChromium(process.env.SITE, async (open) => {
  const [tab, viewer, stranger] = [await open(), await open(), await open()];

  // The rows on the sheet, and those in the saved file, which opens again with the same line.
  async function drawings(line) {
    await write(tab, line);
    const file = await tab.saveSvg();
    await stranger.choose("svg", file);
    await until("the same line", async () => await lineIn(stranger) === line);
    await viewer.call("Page.navigate", { url: `data:image/svg+xml;base64,${file.toString("base64")}` });
    await until("the file", () => viewer.run((line) => document.querySelector(".caption")?.textContent === line, line).catch(() => false));
    return [await rowsOf(tab), await rowsOf(viewer)];
  }

  for (const [line, seen, direction] of [
    ["שלום, עולם!", "!םלוע,םולש", "rtl"],
    ["صباح الخير.", ".ريخلاحابص", "rtl"],
    ["3 עננים!", "!םיננע3", "rtl"],
    ["Hello, עולם!", "Hello,םלוע!", "ltr"],
    ["123!", "123!", "ltr"],
  ]) {
    for (const rows of await drawings(line)) assert.deepEqual(rows.map((it) => it.seen), [seen]);
    assert.equal(await fieldDirection(tab), direction);
  }

  // The page is from x 1900 to 2900.
  await tab.useArtwork(plainPng(1000, 3000, [255, 255, 255]));
  for (const rows of await drawings("כל בוקר הוציאה השמש את כלי התפירה שלה, and sewed and sewed!")) {
    assert(rows.length > 2 && rows.every((it) => 1900 < it.left && it.right < 2900));
    assert.match(rows.at(-1).seen, /^![a-z]+$/);
  }

  // Whatever a line has in it, each row reads as it would alone, in the whole line's direction.
  const misdrawn = [];
  for (let i = 0; i < 200; i++) {
    const [line, direction] = randomLine();
    await write(tab, line);
    const isRight = (await rowsOf(tab, direction)).every((it) => it.seen === it.expected && 1900 < it.left && it.right < 2900);
    if (!isRight || await fieldDirection(tab) !== direction) misdrawn.push(line);
  }
  assert.deepEqual({ misdrawn, misread: await misreadLetters(tab) }, { misdrawn: [], misread: [] });
});
