<svg xmlns="http://www.w3.org/2000/svg" viewBox="0 0 32 32">
  <path d="M17 1a15 15 0 1 0 14 14 7 7 0 0 1-8-6 7 7 0 0 1-6-8z" fill="#e9b872"/>
  <path d="M10 11h0M17 17h0M9 20h0M21 24h0" stroke="#6b3410" stroke-width="4" stroke-linecap="round"/>
</svg>
