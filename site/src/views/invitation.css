.invitation {
  grid-area: invitation;
  display: grid;
  gap: 0.45rem;
  padding: 0.8rem 1rem;
  border: 3px dashed var(--pink);
  outline: 5px solid var(--white);
  margin: 5px;
  background: var(--white);
  box-shadow: 0 8px 20px -4px #5a401c66;
  rotate: 0.8deg;
}

h2 { margin: 0; font-size: 1.45rem; line-height: 1.1; --lettering-weight: 8; }
p { margin: 0; font-size: 0.9rem; line-height: 1.35; }

.number-row { display: flex; align-items: center; justify-content: space-between; margin-block: -0.3rem -0.1rem; }
#surprise { color: var(--purple); font-size: 1rem; font-weight: bold; white-space: nowrap; }

.breath {
  display: flex;
  align-items: center;
  justify-content: space-between;
  gap: 0.5rem;
  min-width: 0;
  font-size: 0.85rem;
  white-space: nowrap;
}

.breath svg { min-width: 0; height: 2rem; }
.balloon { fill: transparent; stroke: var(--red); stroke-width: 2; transition: fill 0.3s; }
.balloon.spare { stroke: var(--orange); stroke-dasharray: 2 4; }
.balloon.full { fill: var(--red); }
.balloon.spare.full { fill: var(--yellow); }
