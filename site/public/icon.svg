<svg xmlns="http://www.w3.org/2000/svg" viewBox="-6 -6 12 12">
  <circle r="5.4" fill="#cfdb5a"/>
  <path d="M-3.7-3.7a4.5 4.5 0 0 1 0 7.4M3.7-3.7a4.5 4.5 0 0 0 0 7.4" fill="none" stroke="#fbf5e9"/>
  <circle r="5.4" fill="none" stroke="#2e2428" stroke-width="0.8"/>
</svg>
