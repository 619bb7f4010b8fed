<svg xmlns="http://www.w3.org/2000/svg" viewBox="0 0 64 64">
  <circle cx="32" cy="32" r="32" fill="#a9e1f0"/>
  <g stroke="#5b3a17" stroke-width="2.4" stroke-linecap="round" stroke-linejoin="round" transform="rotate(12 32 32)">
    <path d="M32 6C51 17 52 47 32 58 12 47 13 17 32 6Z" fill="#ffd05a"/>
    <path d="M26 29v2M38 29v2M27 38q5 5 10 0" fill="none"/>
  </g>
</svg>
