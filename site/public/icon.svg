<svg xmlns="http://www.w3.org/2000/svg" viewBox="0 0 32 32">
  <path d="M5 2h16l6 6v22H5z" fill="#fff" stroke="#35263b" stroke-width="2" stroke-linejoin="round"/>
  <path d="M12 11v1M20 11v1" stroke="#35263b" stroke-width="3.5" stroke-linecap="round"/>
  <path d="M9 17h14q0 9-7 9t-7-9z" fill="#b3263e"/>
  <path d="M10 17l3 4 3-4 3 4 3-4z" fill="#fff"/>
</svg>
