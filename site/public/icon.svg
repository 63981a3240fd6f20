<svg xmlns="http://www.w3.org/2000/svg" viewBox="0 0 32 32">
  <g stroke="#33200f" stroke-width="1.5" stroke-linejoin="round">
    <path d="M13 17h6l1 13h-8z" fill="#fffaea"/>
    <path d="M2 18a14 15 0 0 1 28 0z" fill="#9053c4"/>
  </g>
  <path d="M14 6 9 16M16 6v10M18 6l5 10" stroke="#f6e6ff" stroke-width="1.3" stroke-linecap="round"/>
</svg>
