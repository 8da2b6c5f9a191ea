<svg xmlns="http://www.w3.org/2000/svg" viewBox="-14 -14 28 28" fill="none" stroke="#5c2c0c">
  <circle r="13" fill="#dd9a62" stroke-width="1.5"/>
  <circle r="10"/>
  <path d="M-5 -8.7V8.7M0 -10V10M5 -8.7V8.7M-8.7 -5H8.7M-10 0H10M-8.7 5H8.7"/>
</svg>
