<svg xmlns="http://www.w3.org/2000/svg" viewBox="0 0 32 32">
  <rect width="32" height="32" rx="7" fill="#14233a"/>
  <path d="M14 3c3 4 4 6 4 8a4 4 0 0 1-8 0c0-2 1-4 4-8z" fill="#9fdcf5"/>
  <path d="M4 18h26v3h-6v3a4 4 0 0 1-4 4H8a4 4 0 0 1-4-4z" fill="#e09a5c"/>
</svg>
