<svg xmlns="http://www.w3.org/2000/svg" viewBox="0 0 32 32">
  <circle cx="16" cy="16" r="11.5" fill="#1f6f68" stroke="#1f6f68" stroke-width="4" stroke-dasharray="2.6 1.9"/>
  <rect x="0.5" y="17" width="31" height="7" rx="1" fill="#eab25e" stroke="#8a5a1c"/>
</svg>
