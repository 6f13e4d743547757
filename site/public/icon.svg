<svg xmlns="http://www.w3.org/2000/svg" viewBox="0 0 32 32">
  <rect width="32" height="32" rx="7" fill="#101a3a"/>
  <path d="M4 24C9 24 8 8 13 8H19V16C23 16 24 24 28 24" fill="none" stroke="#ffc46b" stroke-width="3" stroke-linecap="round" stroke-linejoin="round"/>
</svg>
