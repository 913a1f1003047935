.help {
  width: min(40rem, 100vw - 1.5rem);
  max-width: none;
  border: 2px solid var(--ink);
  background: var(--paper);
}

h2 { font-size: 1.7rem; outline: none; --lettering-weight: 8; }

.examples {
  display: flex;
  flex-wrap: wrap;
  justify-content: center;
  gap: 0.5rem;
}

figure { width: 6.5rem; margin: 0; text-align: center; }
figure svg { width: 5rem; margin: auto; }
figcaption { margin: 0; color: var(--ink); font-size: 0.75rem; white-space: nowrap; }

.keys { display: grid; grid-template-columns: 1fr 1fr; column-gap: 2rem; }

@media (width < 36rem) {
  .keys { display: none; }
}
