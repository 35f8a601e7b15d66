<svg xmlns="http://www.w3.org/2000/svg" viewBox="0 0 32 32">
  <rect x="2" y="1" width="28" height="30" rx="5" fill="#0f6b8a"/>
  <circle cx="16" cy="19" r="7" fill="none" stroke="#ffc247" stroke-width="3"/>
  <path d="M7 6h7M23 6h2" stroke="white" stroke-width="2.5" stroke-linecap="round"/>
</svg>
