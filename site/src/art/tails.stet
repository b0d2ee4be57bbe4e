// The ten tails. Each grows to the right from the origin, and has as many of something as its
// digit.
import ../rules/form { Digit }
import ./shapes { Fan, Limb, Scatter }

pub const names: List<Text> = [
  "a round pompom", "one arrow", "two fins", "three leaves", "a four-leaf clover", "five petals",
  "six rings", "seven plumes", "eight beads", "nine brushes",
]

pub view Tail(digit: Digit) {
  match digit {
    0 => {
      <circle cx="14" cy="-6" r="16"/>
      <path class="line thin" d="M16-15q7 2 7 9"/>
    }
    1 => <g class="counted">
      <Limb path="M-10 4q46 10 42-38" width={6}/>
      <path d="M18-30l12-27l17 24q-15-3-29 3z"/>
    </g>
    2 => <g transform="translate(8 -4) rotate(72)">
      <Limb path="M0 22V0" width={12}/>
      <Fan count={2} reach={34.0}>
        <path d="M0 2q-22-22 0-46q22 24 0 46z"/>
        <path class="line thin" d="M0-8v-20"/>
      </Fan>
    </g>
    3 => <Sprig>
      <Fan count={3} reach={62.0}>
        <path d="M0 0q-17-16 0-32q17 16 0 32z"/>
        <path class="line thin" d="M0 0v-18"/>
      </Fan>
    </Sprig>
    4 => <Sprig>
      <Fan count={4} reach={135.0}><path d="M0 0c-21-14-8-30 0-20c8-10 21 6 0 20z"/></Fan>
    </Sprig>
    5 => <Sprig>
      <Fan count={5} reach={144.0}><ellipse cy="-14" rx="8" ry="10"/></Fan>
      <circle class="white" r="6"/>
    </Sprig>
    6 => <Ringed/>
    7 => <g transform="translate(0 -2) rotate(62)">
      <Fan count={7} reach={54.0}>
        <path class="thin" d="M0 4L-7-42a7 7 0 1 1 14 0z"/>
        <circle class="ink" cy="-43" r="2.8"/>
      </Fan>
    </g>
    8 => <Scatter
      places={[(7, 2), (19, 1), (30, -5), (37, -15), (39, -27), (36, -39), (28, -48), (16, -51)]}
    >
      <circle r="7"/>
      <circle class="glint" cx="-2" cy="-2" r="1.8"/>
    </Scatter>
    9 => <g transform="translate(0 -2) rotate(68)">
      <Fan count={9} reach={68.0}>
        <path class="thin" d="M0 4q-13-36 0-58q13 22 0 58z"/>
        <path class="cream thin" d="M-5.5-40q2-9 5.5-14q3.5 5 5.5 14l-5.5-3z"/>
      </Fan>
    </g>
  }
}

// A stalk, with its children at the tip.
view Sprig(children: view()) {
  <Limb path="M-10 4q34 2 36-34" width={3}/>
  <g transform="translate(26 -34) rotate(10)">children()</g>
}

// The rings go round a curve, which is part of a circle.
view Ringed() {
  <Limb path="M-6 4A36 36 0 0 0 24-58" width={16}/>
  <g transform="translate(0 -31.5) rotate(100)">
    <Fan count={6} reach={44.0}><path class="line" d="M0-28V-44" stroke-width="4.5"/></Fan>
  </g>
}
