<svg xmlns="http://www.w3.org/2000/svg" viewBox="0 0 32 32">
  <circle cx="16" cy="16" r="15" fill="#120614" stroke="#ff5c6a"/>
  <path d="M16 16 15 9 11 4M15 9l4-6M16 16l7-3 6 1M23 13l3-6M16 16l-7 2-5-3M9 18l-2 7M16 16l4 6-1 7M20 22l6 2" fill="none" stroke="#ff2a3a" stroke-width="1.6" stroke-linecap="round" stroke-linejoin="round"/>
  <circle cx="16" cy="16" r="3.2" fill="#8a66ff"/>
</svg>
