// A creature's picture. It's drawn from the four digits and from nothing else, so the same digits
// always make the same creature.
import ../rules/form { Digit, Form, Part }
import ./bodies
import ./heads
import ./legs
import ./tails

// With `is_shadow`, only the outline shows, as a hint of a form that hasn't been met.
pub view Creature(form: Form, is_shadow: Bool = false, ...svg) {
  <svg
    class="creature"
    class.shadow={is_shadow}
    viewBox="0 0 220 200"
    role="img"
    aria-label={if is_shadow { "The shadow of {form}" } else { "{form}: {describe(form)}" }}
    ...
  >
    // The parts go from back to front. A part whose digit changes is replaced, so it pops in
    // afresh.
    for part in [Part.tail, :legs, :body, :head] {
      <g transform={anchor(part)}>
        <BodyPart part={part} digit={form.digit(part)} key={form.digit(part)}/>
      </g>
    }
  </svg>
}

// One part by itself.
pub view PartPicture(part: Part, digit: Digit, ...svg) {
  <svg class="creature" viewBox={frame(part)} aria-hidden="true" ...>
    <BodyPart part={part} digit={digit}/>
  </svg>
}

view BodyPart(part: Part, digit: Digit) {
  <g class="part part-{part.name} digit-{digit}">
    match part {
      :head => <heads.Head digit={digit}/>
      :body => <bodies.Body digit={digit}/>
      :legs => <legs.Legs digit={digit}/>
      :tail => <tails.Tail digit={digit}/>
    }
  </g>
}

table anchor(part: Part) -> Str {
  :head => "translate(62 82)"
  :body => "translate(114 120)"
  :legs => "translate(114 140)"
  :tail => "translate(158 118)"
}

table frame(part: Part) -> Str {
  :head => "-56 -68 112 112"
  :body => "-58 -66 116 116"
  :legs => "-60 -36 120 120"
  :tail => "-28 -74 112 112"
}

pub fn part_name(part: Part, digit: Digit) -> Text {
  match part {
    :head => heads.names[digit]
    :body => bodies.names[digit]
    :legs => legs.names[digit]
    :tail => tails.names[digit]
  }
}

pub fn describe(form: Form) -> Text {
  names = Part.all.map(part => part_name(part, form.digit(part)))
  "{names[0]}, {names[1]}, {names[2]} and {names[3]}"
}
