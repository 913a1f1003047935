.flags {
  flex: 0 1 23rem;
  gap: 0;
  margin-left: auto;
  padding: 0;
  overflow: visible;
  border: 0;
  box-shadow: none;
}

.flags :global([role="tab"]) {
  flex: 1;
  min-width: 0;
  height: auto;
  margin: 0;
  padding: 0;
  border: 0;
  background: none;
  box-shadow: none;
  transform-origin: top;
  transition: rotate 0.2s;
}

.flags :global([role="tab"]:hover) { rotate: 5deg; }

@media (width < 58rem) {
  .flags { order: 1; margin-inline: auto; }
}
