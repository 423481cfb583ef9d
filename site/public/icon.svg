<svg xmlns="http://www.w3.org/2000/svg" viewBox="0 0 32 32">
  <rect width="32" height="32" rx="6" fill="#f3e2b6"/>
  <path d="M8 8L24 24M24 8L8 24" stroke="#a32817" stroke-width="6" stroke-linecap="round"/>
</svg>
