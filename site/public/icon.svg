<svg xmlns="http://www.w3.org/2000/svg" viewBox="0 0 32 32">
  <rect width="32" height="32" rx="7" fill="#24584c"/>
  <path d="M 28 6 L 4 15 L 11 18 Z M 28 6 L 14 20 L 23 25 Z" fill="#fffefa"/>
  <path d="M 28 6 L 11 18 L 12 26 L 14 20 Z" fill="#f59e83"/>
</svg>
