<svg xmlns="http://www.w3.org/2000/svg" viewBox="0 0 32 32">
  <circle cx="16" cy="16" r="14" fill="#861814" stroke="#b0201c" stroke-width="4"/>
  <path d="M10 10h12v6q0 6-6 8q-6-2-6-8z" fill="#e8594c"/>
</svg>
