<svg xmlns="http://www.w3.org/2000/svg" viewBox="0 0 32 32">
  <rect width="32" height="32" rx="8" fill="#14708a"/>
  <path d="M4 28Q10 10 28 4Q22 22 4 28" fill="#eafcff"/>
  <path d="M8 8L24 24" stroke="#ffc53d" stroke-width="2.5" stroke-linecap="round"/>
  <circle cx="16" cy="16" r="3" fill="#0a1c22"/>
</svg>
