<svg xmlns="http://www.w3.org/2000/svg" viewBox="0 0 32 32">
  <rect width="32" height="32" rx="7" fill="#2b3566"/>
  <path d="M16 0H7a7 7 0 0 0-7 7v18a7 7 0 0 0 7 7h9z" fill="#96301f"/>
  <path d="M3 12h14l-4 8H3zm17 0h9v8H16z" fill="#f2d9a2"/>
  <path d="M7 12v4m3.5-4v4M22 12v4m3.5-4v4" stroke="#7d5226" stroke-width="1.5"/>
</svg>
