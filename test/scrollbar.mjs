#!/usr/bin/env node
// The map stays still when the notebook grows past the window's foot, and brings a scrollbar with it.
// A page test's browser has no scrollbars.
import assert from "node:assert/strict";
import { withPage } from "./support/chromium.mjs";

const arrows = { N: "ArrowUp", E: "ArrowRight", S: "ArrowDown", W: "ArrowLeft" };
const mapBox = () => document.querySelector("#map").getBoundingClientRect().toJSON();
const pageHeight = () => Math.ceil(document.querySelector(".notebook").getBoundingClientRect().bottom) + 12;
const scrollbarWidth = () => innerWidth - document.documentElement.clientWidth;

await withPage(async ({ run, press, resize }) => {
  // With no road, the page just fits this window.
  await resize(700, 800);
  await resize(700, (await run(pageHeight)) + 10);
  assert.ok(await run(() => document.documentElement.scrollHeight <= innerHeight));

  const before = await run(mapBox);
  for (const direction of "NEEEESSWWSEE") {
    await press(arrows[direction]);
    assert.deepEqual(await run(mapBox), before);
  }

  assert.ok((await run(scrollbarWidth)) > 0, "no scrollbar came, so nothing was tested");
});
