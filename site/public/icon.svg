<svg xmlns="http://www.w3.org/2000/svg" viewBox="0 0 32 32">
  <rect width="32" height="32" rx="7" fill="#124a55"/>
  <path d="M16 28C6 26 4 14 13 4c-1 7 0 10 3 12 3-2 4-5 4-10 8 8 6 20-4 22z" fill="#ff8478"/>
</svg>
