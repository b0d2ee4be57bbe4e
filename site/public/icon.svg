<svg xmlns="http://www.w3.org/2000/svg" viewBox="-38 -45 76 76" stroke="#38294f" stroke-width="4" stroke-linecap="round" stroke-linejoin="round">
  <path fill="#c2a8fa" d="M-29-8L-28-40L-6-24zM29-8L28-40L6-24z"/>
  <ellipse fill="#c2a8fa" rx="33" ry="27"/>
  <path fill="none" d="M-19 0q6-9 12 0M7 0q6-9 12 0M-8 11q4 6 8 0q4 6 8 0"/>
</svg>
