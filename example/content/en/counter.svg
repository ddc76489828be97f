<svg xmlns="http://www.w3.org/2000/svg" width="200" height="60">
  <rect width="200" height="60" fill="#fde3b8"/>
  <text x="100" y="38" font-size="24" text-anchor="middle">Counter 3</text>
</svg>
