<svg xmlns="http://www.w3.org/2000/svg" viewBox="0 0 240 240">
  <path d="M30 40l-4-8m4 8v-11m0 11l5-8M170 90l-4-8m4 8v-11m0 11l5-8M90 170l-4-8m4 8v-11m0 11l5-8M210 215l-4-8m4 8v-11m0 11l5-8" fill="none" stroke="#a5d983" stroke-width="2" stroke-linecap="round"/>
  <g fill="#ffd54a" stroke="#fff" stroke-width="4" stroke-dasharray="0 4.4" stroke-linecap="round">
    <circle cx="120" cy="24" r="3.5"/>
    <circle cx="24" cy="128" r="3.5"/>
    <circle cx="190" cy="160" r="3.5"/>
  </g>
</svg>
