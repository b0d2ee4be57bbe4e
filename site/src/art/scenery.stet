// The hills behind the meadow. They're cropped at the sides to fit, and never stretched.
pub view Scenery(...svg) {
  <svg viewBox="0 0 1000 260" preserveAspectRatio="xMidYMax slice" aria-hidden="true" ...>
    for index, place in [(90, 40), (520, 22), (800, 120)] key index {
      <g transform="translate({place.0} {place.1})">
        <path
          class="cloud"
          d="M0 40a16 16 0 0 1 8-29a24 24 0 0 1 44-2a19 19 0 0 1 30 9a12 12 0 0 1 2 22z"
        />
      </g>
    }
    <path fill="#bfe6c3" d="M0 190Q140 120 320 180T680 170T1000 150V260H0z"/>
    for index, place in [(40, 200), (735, 196), (880, 186), (940, 196)] key index {
      <g transform="translate({place.0} {place.1})">
        <path fill="#b08b66" d="M-3-20h6V14h-6z"/>
        <path fill="#7fc98c" d="M-14-14a14 14 0 0 1-4-26a18 18 0 0 1 36 0a14 14 0 0 1-4 26z"/>
      </g>
    }
    <path fill="#a9dd9a" d="M0 205Q220 175 480 215T1000 195V260H0z"/>
    <path class="fence" d="M0 222H1000M0 236H1000"/>
    for post in 0..26 { <path class="fence post" d="M{post * 40} 213v33"/> }
    <path fill="var(--grass)" d="M0 244Q250 234 500 244T1000 242V262H0z"/>
  </svg>
}
