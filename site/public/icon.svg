<svg xmlns="http://www.w3.org/2000/svg" viewBox="-16 -28 32 32">
  <rect x="-16" y="-28" width="32" height="32" rx="7" fill="#141f4a"/>
  <path fill="#f0483e" d="M-1.2 0-.6-1.6C-5-3-10-8-10-14a10 10 0 0 1 20 0C10-8 5-3 .6-1.6L1.2 0z"/>
</svg>
