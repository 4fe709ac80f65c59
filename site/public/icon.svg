<svg xmlns="http://www.w3.org/2000/svg" viewBox="-21 -21 42 42">
  <ellipse cy="11" rx="21" ry="10" fill="#4b4d70"/>
  <path d="M-15 -2 L-14 -19 L-5 -12 H5 L14 -19 L15 -2 C18 16 -18 16 -15 -2 Z" fill="#f2a04c"/>
  <path d="M-6 -3 v3 M6 -3 v3" stroke="#2a1c2c" stroke-width="4" stroke-linecap="round"/>
</svg>
