<svg xmlns="http://www.w3.org/2000/svg" viewBox="0 0 32 32" stroke="#1d1530" stroke-width="2">
  <circle cx="16" cy="16" r="15" fill="#ff7a2f"/>
  <path fill="none" d="M1 16h30M16 1v30M5.5 5.5q9 10.5 0 21M26.5 5.5q-9 10.5 0 21"/>
</svg>
