<svg xmlns="http://www.w3.org/2000/svg" viewBox="0 0 32 32">
  <circle cx="16" cy="16" r="15" fill="#073642"/>
  <path d="M16 1a15 15 0 0 0 0 30z" fill="#2aa5b8"/>
  <path d="M16 1v30" stroke="#ff8c6b" stroke-width="3" stroke-dasharray="6 2"/>
</svg>
