button.opener { height: 2rem; min-height: 0; padding: 0 0.7rem; font-size: 0.85rem; }

.chooser {
  width: min(48rem, 100vw - 1.5rem);
  max-width: none;
  padding: 0 1.25rem 1rem;
  border: 2px solid var(--ink);
  background: var(--paper);
  overscroll-behavior: contain;

  /* This keeps the flag that has the focus out from under the header. */
  scroll-padding-block: 6rem 1rem;
}

header {
  position: sticky;
  top: 0;
  z-index: 1;
  display: grid;
  grid-template: "title tally close" / 1fr auto auto;
  align-items: center;
  gap: 0 1rem;
  margin: 0 -0.5rem;
  padding: 0.75rem 0.5rem 0.5rem;
  background: var(--paper);
}

h2 { grid-area: title; margin: 0; font-size: min(1.7rem, 5.2vw); --lettering-weight: 8; }
#tally { grid-area: tally; margin: 0; color: var(--ink); font-style: italic; }
header button { grid-area: close; }

.chooser .sizes { display: grid; grid-template-columns: repeat(3, 1fr); gap: 1rem 2.5rem; margin: 0; }
section { display: grid; grid-template-columns: repeat(var(--flags-in-a-row), minmax(0, 1fr)); row-gap: 0.2rem; }
h3 { grid-column: 1 / -1; margin: 0; color: var(--purple); font-size: 1.05rem; text-align: center; }

.choice { display: block; padding: 0; font-size: 0.8rem; font-weight: bold; line-height: 1.1; text-align: center; }
.choice:hover { background: #fff3c4; }
.choice[aria-current="true"] { color: #b3261c; }

@media (width < 44rem) {
  .chooser { width: min(23rem, 100vw - 1.5rem); }
  .chooser .sizes { grid-template-columns: 1fr; }
  header { grid-template: "title close" "tally close" / 1fr auto; }
  .choice { font-size: 0.95rem; }
}
