// The ten heads. Each is drawn around the origin, and has as many of something as its digit.
import ../rules/form { Digit }
import ./shapes { Fan, Limb, star_points }

pub const names: List<Text> = [
  "a seal with no ears",
  "a unicorn with one horn",
  "a bunny with two ears",
  "a Martian with three eyes",
  "a dragon with four horns",
  "a star with five points",
  "a cat with six whiskers",
  "a chick with seven feathers",
  "an axolotl with eight frills",
  "a lion with nine tufts",
]

pub view Head(digit: Digit) {
  match digit {
    0 => <Seal/>
    1 => <Unicorn/>
    2 => <Bunny/>
    3 => <Martian/>
    4 => <Dragon/>
    5 => <Star/>
    6 => <Cat/>
    7 => <Chick/>
    8 => <Axolotl/>
    9 => <Lion/>
  }
}

view Eye(x: Int, y: Int) {
  <g transform="translate({x} {y})">
    <g class="eye">
      <ellipse class="ink" rx="4" ry="5"/><circle class="glint" cx="-1.2" cy="-1.8" r="1.6"/>
    </g>
  </g>
}

view Eyes(y: Int = -2) {
  <Eye x={-13} y={y}/>
  <Eye x={13} y={y}/>
}

view Cheeks(y: Int = 8) {
  <ellipse class="cheek" cx="-21" cy={y} rx="5" ry="3.4"/>
  <ellipse class="cheek" cx="21" cy={y} rx="5" ry="3.4"/>
}

view Snout() {
  <path class="line thin" d="M0 8v3m-7 1q3.5 5 7-1q3.5 6 7 1"/>
  <path class="ink" d="M-4 5h8q0 4-4 5q-4-1-4-5z"/>
}

view Seal() {
  <ellipse rx="32" ry="29"/>
  <path class="line" d="M-19-4q6 6 12 0M7-4q6 6 12 0"/>
  <Cheeks/>
  <Snout/>
  <path class="line thin" d="M22-40h7l-7 8h7M33-54h9l-9 10h9"/>
}

view Unicorn() {
  <path d="M-26-12q-10-14-5-24q12 3 17 14zM26-12q10-14 5-24q-12 3-17 14z"/>
  <ellipse rx="29" ry="28"/>
  <g class="counted">
    <path class="gold" d="M-8-24L0-60L8-24q-8 5-16 0z"/>
    <path class="line thin" d="M-6-31l11-4M-4-41l7-3"/>
  </g>
  <ellipse class="pale" cy="16" rx="21" ry="14"/>
  <path class="line thin" d="M-7 12v1M7 12v1M-6 20q6 5 12 0"/>
  <Eyes y={-6}/>
}

view Bunny() {
  <Fan count={2} reach={17.0}>
    <ellipse cy="-42" rx="10" ry="23"/>
    <ellipse class="pale bare" cy="-42" rx="4.5" ry="15"/>
  </Fan>
  <ellipse rx="31" ry="27"/>
  <Eyes/>
  <Cheeks/>
  <path class="white thin" d="M-4 13h8v7h-8z"/>
  <Snout/>
}

view Martian() {
  <Fan count={3} reach={34.0}>
    <Limb path="M0-20V-40" width={5}/>
    <circle class="white" cy="-44" r="10"/>
    <Eye x={0} y={-44}/>
  </Fan>
  <path d="M-32 8q0-32 32-32t32 32q0 20-32 20t-32-20z"/>
  <path class="ink" d="M-14 2h28q0 16-14 16t-14-16z"/>
  <path class="white bare" d="M-8 3.5h7v5h-7z"/>
  <Cheeks y={6}/>
}

view Dragon() {
  <Fan count={4} reach={50.0}><path class="cream" d="M-7-22Q-6-38 0-47Q6-38 7-22z"/></Fan>
  <ellipse rx="29" ry="27"/>
  <rect x="-33" y="2" width="58" height="27" rx="13.5"/>
  <path class="white thin" d="M-17 19l3 6l3-5.5zM4 19.5l3 5.5l3-6.5z"/>
  <path class="line thin" d="M-22 17q18 6 37 0M-15 9v1M3 9v1"/>
  <Eyes y={-9}/>
}

view Star() {
  <polygon points={star_points(45.0, 27.0)}/>
  <Fan count={5} reach={144.0}><circle class="pale" cy="-43" r="5"/></Fan>
  <Eyes/>
  <Cheeks y={6}/>
  <path class="ink" d="M-6 7h12q0 9-6 9t-6-9z"/>
}

view Cat() {
  <path d="M-29-8L-28-40L-6-24zM29-8L28-40L6-24z"/>
  <path class="pale bare" d="M-25-18v-14l10 7zM25-18v-14l-10 7z"/>
  <ellipse rx="33" ry="27"/>
  <path class="line" d="M-19 0q6-9 12 0M7 0q6-9 12 0"/>
  <Cheeks/>
  <Snout/>
  for side in [-90, 90] {
    <g transform="translate(0 9) rotate({side})">
      <Fan count={3} reach={12.0}><path class="line thin" d="M0-27V-44"/></Fan>
    </g>
  }
}

view Chick() {
  <Fan count={7} reach={66.0}><path class="deep" d="M0-20q-13-18 0-31q13 13 0 31z"/></Fan>
  <circle r="28"/>
  <Eyes y={-4}/>
  <Cheeks y={6}/>
  <path class="gold" d="M-9 6q9-8 18 0l-9 12z"/>
}

view Axolotl() {
  for side in [-66, 66] {
    <g transform="rotate({side})">
      <Fan count={4} reach={33.0}><ellipse class="deep" cy="-37" rx="5.5" ry="13"/></Fan>
    </g>
  }
  <ellipse cy="2" rx="33" ry="26"/>
  <Eye x={-17} y={1}/>
  <Eye x={17} y={1}/>
  <Cheeks y={12}/>
  <path class="line thin" d="M-9 9q9 9 18 0"/>
}

view Lion() {
  <Fan count={9} reach={160.0}><circle class="deep" cy="-31" r="13"/></Fan>
  <circle r="28"/>
  <ellipse class="pale bare" cy="12" rx="14" ry="11"/>
  <Eyes y={-5}/>
  <Snout/>
}
