<svg xmlns="http://www.w3.org/2000/svg" viewBox="0 0 32 32">
  <rect x="1" y="1" width="30" height="30" rx="7" fill="#0a1a21" stroke="#ffc94d" stroke-width="2"/>
  <circle cx="16" cy="16" r="10" fill="#2ca0ff"/>
  <circle cx="12.5" cy="12" r="3" fill="#fff" opacity="0.7"/>
</svg>
