<svg xmlns="http://www.w3.org/2000/svg" viewBox="0 0 32 32">
  <rect x="12" y="16" width="8" height="16" fill="#2ab4f0"/>
  <path d="M3 16c0-8 4-13 10-13h4c3 0 5 3 6 6 4 0 6 2 6 7z" fill="#ee3b3b"/>
  <path d="M8 9c1-3 3-4 5-4h4c2 0 3 2 4 4z" fill="#d5f2ff"/>
  <circle cx="9" cy="16" r="4" fill="#1d2440"/>
  <circle cx="23" cy="16" r="4" fill="#1d2440"/>
</svg>
