<svg xmlns="http://www.w3.org/2000/svg" viewBox="0 0 32 32">
  <rect width="32" height="32" rx="7" fill="#c4501b"/>
  <g fill="#fff6e2"><circle cx="8" cy="22" r="3.5"/><circle cx="16" cy="10" r="3.5"/><circle cx="24" cy="22" r="3.5"/></g>
</svg>
