<svg xmlns="http://www.w3.org/2000/svg" viewBox="0 0 32 32">
  <rect width="32" height="32" rx="7" fill="#3d80bf"/>
  <path d="M8 24a5 5 0 0 1 0-10a7.5 7.5 0 0 1 15-1a5.5 5.5 0 0 1 1 11z" fill="#fff"/>
  <path d="M9 12l3 1M11 8l2 3M15 6.5l.5 3" stroke="#7b86a3" stroke-width="1.5" stroke-linecap="round"/>
</svg>
