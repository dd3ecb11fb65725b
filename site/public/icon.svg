<svg xmlns="http://www.w3.org/2000/svg" viewBox="0 0 32 32">
  <rect width="32" height="32" rx="7" fill="#3b3572"/>
  <path d="M10 20v6M18 20v6" stroke="#14132b" stroke-width="2.5" stroke-linecap="round"/>
  <g fill="#fbf6ea"><circle cx="9" cy="16" r="5.5"/><circle cx="14" cy="12" r="5.5"/><circle cx="17" cy="17" r="6"/></g>
  <ellipse cx="24" cy="13" rx="5" ry="4" fill="#14132b"/>
  <circle cx="25" cy="12" r="1.2" fill="#fff"/>
</svg>
