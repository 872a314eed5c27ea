<svg xmlns="http://www.w3.org/2000/svg" viewBox="0 0 32 32">
  <path fill="#c8683a" d="M5 5h5v10H5zM10 21h12v5H10zM20 10h6v7h-6z"/>
  <path fill="#f0bb5c" d="M26 6l6 3-6 2z"/>
  <circle fill="#c8683a" cx="23" cy="9" r="4.5"/>
  <g fill="#2fa5ad" stroke="#c8683a" stroke-width="2.5">
    <circle cx="8" cy="21" r="6"/>
    <circle cx="23" cy="21" r="6"/>
  </g>
</svg>
