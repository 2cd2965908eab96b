<svg xmlns="http://www.w3.org/2000/svg" viewBox="0 0 32 32" fill="none" stroke-width="8">
  <path d="M7 3v13a9 9 0 0 0 9 9" stroke="#cf3a2c"/>
  <path d="M25 3v13a9 9 0 0 1-9 9" stroke="#2460b0"/>
</svg>
