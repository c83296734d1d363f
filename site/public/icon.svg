<svg xmlns="http://www.w3.org/2000/svg" viewBox="0 0 32 32">
  <rect width="32" height="32" rx="7" fill="#ffc933"/>
  <path d="M11 11c1-7 13-5 10 2-2 3-5 3-5 7m0 5.5v.1" fill="none" stroke="#22252e" stroke-width="3.5" stroke-linecap="round"/>
</svg>
