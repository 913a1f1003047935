#!/usr/bin/env node
// Every button can be read, and so can the notice that a save has failed. A page test can't ask about
// colors.
import assert from "node:assert/strict";
import { withPage } from "./support/chromium.mjs";

function fillStorage() {
  for (let size = 1 << 22, key = 0; size > 0; key++) {
    try { localStorage.setItem(key, "x".repeat(size)); } catch { size >>= 1; }
  }
}

// The words of each match, and their contrast with what's behind them, as WCAG measures it.
function contrasts(selector) {
  const pen = new OffscreenCanvas(1, 1).getContext("2d", { willReadFrequently: true });
  function luminanceAfter(color) {
    pen.fillStyle = color;
    pen.fillRect(0, 0, 1, 1);
    const [red, green, blue] = [...pen.getImageData(0, 0, 1, 1).data]
      .map((it) => it <= 10 ? it / 3294.6 : ((it / 255 + 0.055) / 1.055) ** 2.4);
    return 0.2126 * red + 0.7152 * green + 0.0722 * blue + 0.05;
  }

  function paintBehind(element) {
    if (element.parentElement) paintBehind(element.parentElement);
    return luminanceAfter(getComputedStyle(element).backgroundColor);
  }

  return [...document.querySelectorAll(selector)].map((element) => {
    const [behind, words] = [paintBehind(element), luminanceAfter(getComputedStyle(element).color)];
    return { words: element.textContent, ratio: Math.max(behind / words, words / behind) };
  });
}

const click = (selector) => document.querySelector(selector).click();

await withPage(async ({ run, waitFor, press }) => {
  async function check(wordsOnShow) {
    const found = await run(contrasts, "button:enabled, #notices span");
    assert.ok(found.some((it) => it.words.includes(wordsOnShow)), `"${wordsOnShow}" isn't there`);
    assert.deepEqual(found.filter((it) => it.ratio < 4.5), []);
  }

  await run(fillStorage);
  await press("ArrowRight");
  await waitFor("#notices button");
  await check("Dismiss");
  await press("m");
  await check("Skip ahead");
  await run(click, ".controls button:last-child");
  await check("Change the road");
  await run(click, "[role=tab]:last-child");
  await run(click, ".opener");
  await check("120");
  await run(click, "[aria-label=Close]");
  await run(click, "[aria-label='How to play']");
  await check("To the party");
});
