// The ten sets of legs, each with as many as its digit. They hang from the origin, which is inside
// the body, and the ground is 54 below it.
import ../rules/form { Digit }
import ./shapes { Limb, Row, spread }

pub const names: List<Text> = [
  "a cloud to float on", "one spring", "two bird legs", "three wheels", "four paws", "five boots",
  "six beetle legs", "seven socks", "eight tentacles", "nine tiptoes",
]

pub view Legs(digit: Digit) {
  match digit {
    0 => <path
      class="white"
      d="M-30 47a9 9 0 0 1 2-18a13 13 0 0 1 24-3a11 11 0 0 1 20 2a10 10 0 1 1 10 19z"
    />
    1 => <g class="counted">
      <Limb path="M0 8l13 11l-26 7l26 7l-26 7l13 7" width={4}/>
      <rect x="-20" y="45" width="40" height="9" rx="4.5"/>
    </g>
    2 => <Row count={2} reach={15.0}>
      <Limb path="M0 0l5 28l-5 23m-13 0h21m-8-2l-11-6" width={4}/>
    </Row>
    3 => <Row count={3} reach={29.0}>
      <Limb path="M0 0V40" width={4}/>
      <circle class="ink" cy="41" r="14"/>
      <circle cy="41" r="9"/>
      <circle class="white thin" cy="41" r="3"/>
    </Row>
    4 => <Row count={4} reach={30.0}>
      <path d="M-7-6v47q-5 2-5 8q0 5 5 5h9q5 0 5-5v-55z"/>
      <path class="line thin" d="M-5 54v-4M0 54v-4"/>
    </Row>
    5 => <Row count={5} reach={34.0}>
      <path class="line" d="M1-6V34"/>
      <path d="M-3 31h9v23h-16q-2-10 7-11z"/>
    </Row>
    6 => <Splayed count={6} hip={26.0} knee={50.0} foot={44.0} is_curly={false}/>
    7 => <Row count={7} reach={37.0}>
      <path class="line" d="M0-8V34"/>
      <path class="thin" d="M-3.5 28h7v22q0 4-4 4h-4q-4-4 1-9z"/>
      <path class="white thin" d="M-3.5 28h7v6h-7z"/>
    </Row>
    8 => <Splayed count={8} hip={28.0} knee={34.0} foot={54.0} is_curly={true}/>
    9 => <Row count={9} reach={39.0}>
      <path class="line thin" d="M0-10q4 32 0 56"/>
      <circle class="thin" cy="49" r="4.6"/>
    </Row>
  }
}

// Legs that fan outward. `hip`, `knee` and `foot` are how far out the outermost one is at each.
view Splayed(count: Int, hip: F64, knee: F64, foot: F64, is_curly: Bool) {
  for index in 0..count {
    out = spread(index, count, 1.0)
    curl = if out < 0.0 { -1 } else { 1 }
    path = if is_curly {
      "M{out * hip} 0C{out * knee} 24 {out * knee} 50 {out * foot} 50q{curl * 4} 0 {curl * 4} -5"
    } else {
      "M{out * hip} 0L{out * knee} 30L{out * foot} 51h{curl * 4}"
    }

    <g class="counted">
      <Limb path={path} width={if is_curly { 5 } else { 3 }}/>
    </g>
  }
}
