<svg xmlns="http://www.w3.org/2000/svg" viewBox="0 0 32 32">
  <rect width="32" height="32" rx="8" fill="#b5451f"/>
  <g fill="none" stroke="#fff" stroke-width="2.2"><circle cx="13" cy="19" r="7"/><circle cx="19" cy="13" r="7"/></g>
</svg>
