#!/usr/bin/env node
// Measures the page's icons in light and dark high-contrast themes, from pictures of them.
// To run just this: stet build && SITE=site/tmp/site test/contrast.mjs
import assert from "node:assert/strict";
import { withTab } from "./support/chromium.mjs";

const leastContrast = 3;
const tonightsStar = ".tonight svg";

// Returns how bright each pixel in a box of the page is, as WCAG reckons it.
async function luminances(tab, clip) {
  const { data } = await tab.send("Page.captureScreenshot", { clip });
  return tab.run(async png => {
    const bytes = Uint8Array.from(atob(png), letter => letter.charCodeAt(0));
    const picture = await createImageBitmap(new Blob([bytes]));
    const context = new OffscreenCanvas(picture.width, picture.height).getContext("2d");
    context.drawImage(picture, 0, 0);
    const linear = it => (it <= 0.04045 ? it / 12.92 : ((it + 0.055) / 1.055) ** 2.4);
    return Array.from({ length: picture.height }, (_, y) =>
      Array.from({ length: picture.width }, (_, x) => {
        const pixel = [...context.getImageData(x, y, 1, 1).data];
        const [red, green, blue] = pixel.map(it => linear(it / 255));
        return 0.2126 * red + 0.7152 * green + 0.0722 * blue;
      }),
    );
  }, data);
}

// Compares pictures with and without an icon. Its contrast is the median of the pixels that differ.
async function measure(tab, selector, index = 0) {
  const show = (selector, index, isShown) => {
    const icon = document.querySelectorAll(selector)[index];
    icon.style.visibility = isShown ? "" : "hidden";
    icon.scrollIntoView({ block: "nearest" });
    const { x, y, width, height } = icon.getBoundingClientRect();
    return { x: x + scrollX, y: y + scrollY, width, height, scale: 3 };
  };
  const behind = await luminances(tab, await tab.run(show, selector, index, false));
  const drawn = await luminances(tab, await tab.run(show, selector, index, true));
  const ratio = (one, other) => (Math.max(one, other) + 0.05) / (Math.min(one, other) + 0.05);
  const rows = drawn.map((row, y) => row.map((pixel, x) => ratio(pixel, behind[y][x])));
  const inked = rows.flat().filter(it => it > 1).sort((one, other) => one - other);
  const middle = list => list[list.length >> 1];
  return { contrast: middle(inked) ?? 1, isSolid: middle(middle(rows)) > 1 };
}

function expect(isTrue, complaint) {
  if (isTrue) return;
  console.error(complaint);
  process.exitCode = 1;
}

async function expectStar(tab, scheme, isFull) {
  const { contrast, isSolid } = await measure(tab, tonightsStar);
  const star = `${scheme}: the ${isFull ? "full" : "empty"} star`;
  expect(contrast >= leastContrast, `${star} has a contrast of ${contrast.toFixed(1)}`);
  expect(isSolid == isFull, `${star} is ${isSolid ? "solid" : "hollow"}`);
}

// Any icon has to stand out, unless its button is disabled. A screen has at least one.
async function expectIcons(tab, scheme, screen) {
  const icons = `${screen} svg[viewBox="0 0 24 24"]:not(:disabled *, [aria-disabled=true] *)`;
  await tab.waitFor(icons);
  const names = await tab.run(selector => {
    const labelled = [...document.querySelectorAll(selector)].map(it => it.parentElement);
    return labelled.map(it => it.ariaLabel ?? (it.textContent || it.className));
  }, icons);
  for (const [index, name] of names.entries()) {
    const { contrast } = await measure(tab, icons, index);
    const icon = `${scheme}: in ${screen}, "${name}"`;
    expect(contrast >= leastContrast, `${icon} has a contrast of ${contrast.toFixed(1)}`);
  }
}

async function expectEveryIcon(tab, scheme) {
  await expectIcons(tab, scheme, "main");
  await tab.click(".controls button");
  await expectIcons(tab, scheme, "dialog");
  await tab.click("dialog footer button");
}

async function fillPan(tab, text) {
  const [front, filling, back] = text.split(/[()]/);
  await tab.click(`[aria-label="${front}${back} chapati"]`);
  await tab.click(`[aria-label="${filling} omelet"]`);
  await tab.click(`[aria-label="Open between ${front} and ${back}"]`);
}

for (const scheme of ["light", "dark"]) {
  await withTab("/?night=2", async tab => {
    await tab.waitFor(tonightsStar);
    const media = {
      "forced-colors": "active",
      "prefers-color-scheme": scheme,
      "prefers-reduced-motion": "reduce",
    };
    const features = Object.entries(media).map(([name, value]) => ({ name, value }));
    await tab.send("Emulation.setEmulatedMedia", { features });
    assert(await tab.run(() => matchMedia("(forced-colors: active)").matches));
    await expectStar(tab, scheme, false);

    // These notes put a pencil and a warning sign in the trays.
    for (const roll of ["H(EAT)ER", "P(EAT)ER"]) {
      await fillPan(tab, roll);
      await tab.click(".customer:not(:has(.note)) .pencil");
    }

    await expectEveryIcon(tab, scheme);
    for (const roll of ["H(EAT)ER", "P(ITCH)ER", "L(AT)ENT", "MAN(ATE)E"]) {
      await fillPan(tab, roll);
      await tab.click(".roll");
    }

    await tab.waitFor(".closing");
    await expectStar(tab, scheme, true);
    await expectEveryIcon(tab, scheme);
  });
}
