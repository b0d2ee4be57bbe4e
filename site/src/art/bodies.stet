// The ten bodies. Each is drawn around the origin, and has as many of something as its digit. The
// head covers the top left corner, so nothing to count goes there.
import ../rules/form { Digit }
import ./shapes { Fan, Row, Scatter, star_points }

pub const names: List<Text> = [
  "plain wool", "one heart", "two humps", "three stripes", "four buttons", "five spikes",
  "six shell plates", "seven spots", "eight scales", "nine stars",
]

pub view Body(digit: Digit) {
  match digit {
    0 => <path d="M-34-18a15 15 0 0 1 24-10a15 15 0 0 1 26 1a14 14 0 0 1 22 13a14 14 0 0 1 3 26a14 14 0 0 1-21 14a15 15 0 0 1-24 2a15 15 0 0 1-25-4a14 14 0 0 1-13-21a14 14 0 0 1 8-21z"/>
    1 => {
      <ellipse rx="46" ry="35"/>
      <path class="pale counted" d="M6 22c-30-18-20-40 0-27c20-13 30 9 0 27z"/>
    }
    2 => <Camel/>
    3 => <Bee/>
    4 => {
      <rect x="-44" y="-30" width="88" height="62" rx="13"/>
      <rect class="pale" x="-13" y="-20" width="46" height="42" rx="8"/>
      <Scatter places={[(0, -8), (20, -8), (0, 10), (20, 10)]}>
        <circle class="deep thin" r="5.5"/>
      </Scatter>
    }
    5 => <Stegosaurus/>
    6 => <Tortoise/>
    7 => {
      <path d="M-47 12q0-48 47-48t47 48q0 20-47 20t-47-20z"/>
      <Scatter places={[(-3, -20), (19, -17), (-13, 1), (9, 0), (31, 3), (-3, 19), (20, 18)]}>
        <circle class="ink" r="6"/>
      </Scatter>
    }
    8 => <Fish/>
    9 => {
      <circle cy="-4" r="41"/>
      <g transform="translate(7 0)">
        for y in [-19, 0, 19] {
          <g transform="translate({-y / 5} {y})">
            <Row count={3} reach={18.0}>
              <polygon class="cream bare" points={star_points(8.5, 4.0)}/>
            </Row>
          </g>
        }
      </g>
    }
  }
}

view Camel() {
  <Scatter places={[(2, 0), (27, 6)]}><path class="deep" d="M-17-12q0-38 16-38t16 38z"/></Scatter>
  <ellipse cy="3" rx="47" ry="30"/>
  <path class="pale bare" d="M-28 24q28-22 56 0q-28 14-56 0z"/>
}

view Bee() {
  <path class="white" d="M4-28q-14-32 6-32q14 2 2 30q12-26 26-16q8 12-26 18z"/>
  <ellipse rx="47" ry="32"/>
  <path class="ink counted" d="M-17-30q8 30 0 60l10 2q8-32 0-64z"/>
  <path class="ink counted" d="M3-32q8 32 0 64l10-1q8-31 0-62z"/>
  <path class="ink counted" d="M23-28q7 28 0 56l9-5q6-23 0-46z"/>
}

view Stegosaurus() {
  <g transform="translate(4 8) rotate(28)">
    <Fan count={5} reach={30.0}><path class="deep" d="M-9-34L0-60L9-34z"/></Fan>
  </g>
  <path d="M-46 12q0-44 46-44t46 44q0 20-46 20t-46-20z"/>
  <path class="pale bare" d="M-30 25q30-22 60 0q-30 10-60 0z"/>
}

view Tortoise() {
  <path d="M-45 22q-2-62 46-62t46 62z"/>
  <Scatter places={[(-1, -22), (20, -17), (-28, 7), (-7, 3), (13, 4), (33, 6)]}>
    <polygon class="pale thin" points="0,-10 8.5,-5 8.5,5 0,10 -8.5,5 -8.5,-5"/>
  </Scatter>
  <rect class="deep" x="-50" y="18" width="101" height="14" rx="7"/>
}

view Fish() {
  <path class="deep" d="M-8-28q12-24 36-20q-4 12 2 28z"/>
  <path d="M-48 0q10-33 46-33t49 30q-12 36-49 36t-46-33z"/>
  <Scatter places={[(-10, -17), (-12, 0), (-10, 17), (7, -16), (5, 0), (7, 16), (23, -9), (23, 8)]}>
    <path class="pale thin" d="M0-7q11 0 11 7t-11 7q3-7 0-14z"/>
  </Scatter>
}
