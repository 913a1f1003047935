<svg xmlns="http://www.w3.org/2000/svg" viewBox="-14 -8 60 60">
  <path d="M4 0 L4 44 M27 0 Q17 14 5 24 M12 19 Q21 30 28 44" fill="none" stroke="#e23d31" stroke-width="12" stroke-linecap="round"/>
</svg>
