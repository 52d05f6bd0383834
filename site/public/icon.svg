<svg xmlns="http://www.w3.org/2000/svg" viewBox="0 0 32 32">
  <rect x="1" y="6" width="18" height="12" rx="3" fill="#c58a3a"/>
  <rect x="21" y="6" width="10" height="12" rx="3" fill="#2b7f84"/>
  <rect x="1" y="21" width="18" height="5" rx="2" fill="#c58a3a"/>
  <rect x="21" y="21" width="10" height="5" rx="2" fill="#2b7f84"/>
</svg>
