<svg xmlns="http://www.w3.org/2000/svg" viewBox="0 0 32 32">
  <path d="M 8 5 h 16 v 22 h -16 Z" fill="#ff5238"/>
  <path d="M 6 4 h 20 M 6 28 h 20" stroke="#b98a54" stroke-width="5" stroke-linecap="round"/>
</svg>
