<svg xmlns="http://www.w3.org/2000/svg" viewBox="-16 -16 32 32">
  <rect x="-16" y="-16" width="32" height="32" rx="7" fill="#40346f"/>
  <g transform="rotate(18)">
    <path d="M-2.5 7 2 15 2.5 7Z" fill="#ffc247"/>
    <path d="M-4 0C-8 2-8 7-8 10L0 5 8 10C8 7 8 2 4 0Z" fill="#e8483f"/>
    <path d="M-3.5 7C-6 2-6-8 0-14 6-8 6 2 3.5 7Z" fill="#fff4dc"/>
    <circle cy="-2" r="2.8" fill="#17b897"/>
  </g>
</svg>
