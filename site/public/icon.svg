<svg xmlns="http://www.w3.org/2000/svg" viewBox="0 0 32 32" fill="none" stroke-width="5" stroke-linecap="round">
  <rect width="32" height="32" rx="7" fill="#22272c"/>
  <path d="M6 9c10 0 10 14 20 14" stroke="#f6f4ee"/>
  <path d="M6 23c10 0 10-14 20-14" stroke="#f58220"/>
</svg>
