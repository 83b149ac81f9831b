<svg xmlns="http://www.w3.org/2000/svg" viewBox="0 0 32 32">
  <rect width="32" height="32" rx="8" fill="#2f6b34"/>
  <path d="M8 24C7 13 14 7 25 7c0 11-6 18-17 17Z" fill="#d6e7b4"/>
  <path d="M7 25 19 13" stroke="#2f6b34" stroke-width="1.6" stroke-linecap="round"/>
</svg>
