<svg xmlns="http://www.w3.org/2000/svg" viewBox="-34 -34 68 68">
  <circle r="32" fill="#f58a64"/>
  <path d="M2 0a4 4 0 0 1 8 0a9 9 0 0 1-18 0a14 14 0 0 1 28 0a20 20 0 0 1-40 0a25 25 0 0 1 28-25" fill="none" stroke="#fff4e0" stroke-width="5" stroke-linecap="round"/>
</svg>
