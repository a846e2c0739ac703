<svg xmlns="http://www.w3.org/2000/svg" viewBox="0 0 32 32">
  <g fill="#e8f4ff" stroke="#4a3a8c" stroke-width="1.5">
    <circle cx="7" cy="11" r="5"/>
    <circle cx="25" cy="11" r="5"/>
    <circle cx="16" cy="7.5" r="6"/>
  </g>
  <circle cx="16" cy="22" r="9" fill="#6534c4"/>
  <path d="M21 17c3 7-3 12-7 10s-3-8 1-8 3 5 0 4" fill="none" stroke="#d9c8ff" stroke-width="1.5" stroke-linecap="round"/>
</svg>
