@import "stet/look";

@palette { color: #d3352b; gray: warm }

/* This has what all the views share, and the page's frame from src/app.stet. Each view in src/views
   has its own styles beside it. */
:root {
  color-scheme: light;
  --ink: #372f45;
  --pencil: #6f6878;
  --white: #fffefa;
  --paper: #fffcf1;
  --desk: #f5e7c8;
  --red: #e23d31;
  --orange: #f08221;
  --yellow: #f9c926;
  --green: #2f9a4d;
  --blue: #2f74d0;
  --purple: #8a4fc4;
  --pink: #f58ab4;
  --font-sans: "Iowan Old Style", "Palatino Linotype", Georgia, "DejaVu Serif", serif;
  --font-size: 16px;

  /* This gives a box the uneven corners of one that's drawn by hand. */
  --hand-drawn: 225px 14px 205px 16px / 16px 205px 14px 225px;
  --lifted: 0 1px 2px #5a401c33, 0 8px 20px -8px #5a401c66;

  /* In a wide window, the invitation, the notebook and any notice share a column by the picture. */
  --notebook-width: 19.75rem;
  --notebook-gap: 1.25rem;
}

html, body { background: var(--desk); color: var(--ink); }

/* A scrollbar that came as the notebook grew would move the map in the middle of a drag. */
html { overflow-y: scroll; }

svg { stroke-linecap: round; stroke-linejoin: round; }

button:not([role="tab"], .plain) {
  min-width: 2.6rem;
  min-height: 2.6rem;
  border: 2px solid var(--ink);
  border-radius: var(--hand-drawn);
  font-size: 1rem;
  font-weight: bold;
}

button:not([role="tab"], .plain, .primary) { background: var(--white); }
button:not([role="tab"], .plain, .primary, :disabled):hover { background: #fff3c4; }

.ink { color: var(--ink); }
.red { color: var(--red); }
.orange { color: var(--orange); }
.yellow { color: var(--yellow); }
.green { color: var(--green); }
.blue { color: var(--blue); }
.purple { color: var(--purple); }
.pink { color: var(--pink); }

/* The page is as wide as lets the whole picture and its buttons fit the window's height. */
main {
  --page-edge: 1rem;

  /* The header, the caption and its buttons take this much height, with a little to spare. */
  --above-and-below-picture: 11.5rem;
  --beside-picture: calc(var(--notebook-gap) + var(--notebook-width) + 2 * var(--page-edge));
  --picture-width: calc((100dvh - var(--above-and-below-picture)) * 1000 / 720);

  max-width: max(58rem, var(--picture-width) + var(--beside-picture));
  margin: auto;
  padding: 0.75rem var(--page-edge);
}

main > header {
  display: flex;
  align-items: center;
  gap: 0.5rem 1.25rem;
  margin-bottom: 0.6rem;
}

h1 { margin: 0; font-size: 1.45rem; white-space: nowrap; word-spacing: 0.15em; }
h1 .red { font-size: 1.8em; --lettering-weight: 11; }

.tools { display: flex; gap: 0.4rem; }

.party {
  display: grid;
  /* A long notebook stretches only the last row, so that it can't push the buttons down. */
  grid-template: "stage invitation" auto "stage notebook" auto "controls notebook" 1fr / minmax(0, 1fr) var(--notebook-width);
  gap: 0.75rem var(--notebook-gap);
  margin: 0;
  padding: 0;
}

.stage {
  grid-area: stage;
  anchor-name: --stage;
  position: relative;
  align-self: start;
  overflow: hidden;
  border-radius: 4px;
  background: var(--paper);
  box-shadow: var(--lifted);
  outline: none;
  user-select: none;
  -webkit-user-select: none;
}

.stage > svg { display: block; width: 100%; }

/* Specks of bare paper over the whole picture make every stroke look like wax. That costs far less
   than a filter on shapes that move. */
.stage::after {
  content: "";
  position: absolute;
  inset: 0;
  background: url(./grain.svg) 0 0 / 36%;
  opacity: 0.7;
  pointer-events: none;
  will-change: transform;
}

@media (width < 58rem) {
  main > header { flex-wrap: wrap; justify-content: space-between; column-gap: 0.5rem; }
  h1 { font-size: min(1.45rem, 3.9vw); }
  .party { grid-template: "invitation" "stage" "controls" "notebook" / minmax(0, 1fr); }

  /* A finger on the picture draws and doesn't scroll, so all of it has to fit on the screen. */
  .stage { justify-self: center; width: min(100% + 2 * var(--page-edge), 94dvh * 1000 / 720); }
}

/* Stet's notice, which says that a save has failed. It floats, so that it can't move the map under a
   press, and it keeps off the map, the caption and the buttons. */
#notices {
  position-visibility: always;
  inset: auto auto 1rem anchor(--stage right);
  width: var(--notebook-width);
  margin: 0 0 0 var(--notebook-gap);
  padding: 0 0.6rem;
  font-size: 0.9rem;
}

#notices p { flex-wrap: wrap; gap: 0.4rem 0.6rem; margin-block: 0.4rem; }
#notices span { flex: 1 1 8rem; }
#notices button { padding-inline: 0.5rem; color: var(--ink); text-decoration: none; }

@media (width < 58rem) {
  /* It goes under the buttons, unless that's out of the window and there's room by the map. */
  #notices {
    position-anchor: --controls;
    position-try-fallbacks: --above-map, --beside-map;
    inset: anchor(bottom) 1rem auto;
    width: fit-content;
    margin: 0.4rem auto 0;
  }
}

@position-try --above-map {
  position-anchor: --stage;
  inset: auto 1rem anchor(top);
  margin: 0 auto 0.4rem;
}

@position-try --beside-map {
  position-anchor: --stage;
  inset: calc(anchor(center) - 4rem) 0 auto anchor(right);
  min-width: 6.25rem;
  margin: 0 0.25rem;
}

@media (prefers-reduced-motion: reduce) {
  main * { animation: none !important; transition: none !important; }
}
