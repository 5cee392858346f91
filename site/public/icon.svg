<svg xmlns="http://www.w3.org/2000/svg" viewBox="0 0 64 64">
  <path d="M9 26H55V63H9Z" fill="#ffd678"/>
  <path d="M0 28 32 1 64 28Z" fill="#b5564a"/>
  <path d="M39 36C34 31 24 34 25 40 26 46 40 43 40 50 40 57 29 58 24 53" fill="none" stroke="#3a2410" stroke-width="6" stroke-linecap="round"/>
</svg>
