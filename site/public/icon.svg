<svg xmlns="http://www.w3.org/2000/svg" viewBox="0 0 32 32">
  <rect width="32" height="32" rx="7" fill="#19383f"/>
  <path d="M0 16h32M16 0v32" stroke="#d9ae62" stroke-width="5"/>
  <circle cx="16" cy="8" r="5.5" fill="#ff6f7d"/>
  <circle cx="24" cy="16" r="5.5" fill="#39c2f5"/>
</svg>
