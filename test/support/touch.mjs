// Makes a tab a phone's, and puts fingers on it. A place is [x, y], in pixels of the screen.
import { sleep, until } from "./chromium.mjs";

export async function resize(tab, width, height) {
  await tab.call("Emulation.setDeviceMetricsOverride", { width, height, deviceScaleFactor: 1, mobile: true });
  await until("the new size", () => tab.run((width, height) => innerWidth === width && innerHeight === height, width, height));

  // Chromium can hang if it's resized again before it has drawn a frame.
  await tab.call("Page.captureScreenshot", { format: "jpeg", quality: 0 });
}

export async function openPhone(open, width, height) {
  const tab = await open();
  await tab.call("Emulation.setTouchEmulationEnabled", { enabled: true, maxTouchPoints: 5 });
  await resize(tab, width, height);
  await tab.reload();
  return tab;
}

// Slides each finger from one place to another. Unless it's a flick, they rest before they lift.
export async function slide(tab, fingers, { isFlick = false } = {}) {
  const start = Date.now() / 1000, steps = 6;
  async function touch(type, step, time) {
    // Chromium takes a finger's place in the page's own pixels, which grow as it's zoomed. On a
    // busy machine, the page hears of a zoom a frame late.
    const scale = await tab.run(async () => {
      for (let frame = 0; frame < 2; frame++) await new Promise(requestAnimationFrame);
      return visualViewport.scale;
    });
    const along = (from, to) => (from + (to - from) * step / steps) / scale;
    const touchPoints = type === "touchEnd" ? [] : fingers.map(([from, to], id) => ({ id, x: along(from[0], to[0]), y: along(from[1], to[1]) }));
    await tab.call("Input.dispatchTouchEvent", { type, timestamp: start + time, touchPoints });
  }
  for (let step = 0; step <= steps; step++) await touch(step ? "touchMove" : "touchStart", step, step / 100);
  if (!isFlick) await sleep(200);
  await touch("touchEnd", steps, steps / 100 + (isFlick ? 0 : 0.2));
  await tab.run(async () => {
    for (let last, stillFor = 0; stillFor < 6; last = visualViewport.pageTop, await new Promise(requestAnimationFrame)) {
      stillFor = visualViewport.pageTop === last ? stillFor + 1 : 0;
    }
  });
}

// The middle of a patch of the screen that's 40 pixels square, and from all of which the browser
// lets a finger scroll. It's as near halfway down as there is one.
export const scrollingPatch = (tab) => tab.run(() => {
  const drawnOn = [...document.querySelectorAll("*")]
    .filter((it) => !/auto|manipulation|pan-y/.test(getComputedStyle(it).touchAction))
    .map((it) => it.getBoundingClientRect().toJSON());
  const [width, height, patches] = [innerWidth, innerHeight, []];
  for (let y = 0; y + 40 <= height; y += 4) for (let x = 0; x + 40 <= width; x += 4) {
    if (drawnOn.every((box) => x + 40 <= box.left || box.right <= x || y + 40 <= box.top || box.bottom <= y)) patches.push([x + 20, y + 20]);
  }
  const offMiddle = ([, y]) => Math.abs(y - height / 2);
  return patches.reduce((best, it) => offMiddle(it) < offMiddle(best) ? it : best, patches[0]);
});
