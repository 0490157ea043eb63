<svg xmlns="http://www.w3.org/2000/svg" viewBox="0 0 32 32">
  <rect x="14.5" width="3" height="32" rx="1.5" fill="#aab2b8"/>
  <rect x="3" y="4" width="26" height="6" rx="3" fill="#c4622d"/>
  <rect x="5" y="10" width="22" height="6" rx="3" fill="#55ab3c"/>
  <rect x="7" y="16" width="18" height="6" rx="3" fill="#c4622d"/>
  <rect x="10" y="22" width="12" height="6" rx="3" fill="#bd8bd8"/>
</svg>
