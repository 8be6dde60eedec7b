<svg xmlns="http://www.w3.org/2000/svg" viewBox="0 0 32 32">
  <circle cx="16" cy="16" r="15" fill="#ecc98b"/>
  <path d="M16 16a2 2 0 0 1 4 0a5 5 0 0 1-10 0a8 8 0 0 1 16 0" fill="none" stroke="#d1402a" stroke-width="3" stroke-linecap="round"/>
</svg>
