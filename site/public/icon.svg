<svg xmlns="http://www.w3.org/2000/svg" viewBox="0 0 32 32">
  <path d="M0 32 Q16 6 32 32z" fill="#dfa768"/>
  <path d="M16 30 V19 Q15 9 19 2 M16 19 Q14 10 7 6 M16 19 Q19 11 28 8" fill="none" stroke="#24705f" stroke-width="3" stroke-linecap="round"/>
</svg>
