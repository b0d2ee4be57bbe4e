// The people who visit, in turn. They're named after mathematicians.
pub table Guest | title: Str  | skin: Literal | hair: Literal | coat: Literal {
  ada           | "Ada"       | "#fbd5b8"     | "#7a4a2e"     | "#9672e6"
  srinivasa     | "Srinivasa" | "#b97b50"     | "#2e2438"     | "#f08f35"
  katherine     | "Katherine" | "#9a6240"     | "#463046"     | "#30b3ab"
  leonardo      | "Leonardo"  | "#f2c29b"     | "#c9c4d4"     | "#ec635f"
  maryam        | "Maryam"    | "#e8b88e"     | "#4a3328"     | "#4f9bea"
}

pub view Portrait(guest: Guest, is_cheering: Bool, ...svg) {
  <svg class="guest" viewBox="0 0 100 140" aria-hidden="true" ...>
    <path class="line" d="M41 115v20h-7M59 115v20h7" stroke-width="5"/>
    <g class="arm"><Arm guest={guest} x={86} y={56}/></g>
    <Arm
      guest={guest}
      x={if is_cheering { 14 } else { 19 }}
      y={if is_cheering { 56 } else { 102 }}
    />
    <path fill={guest.coat} d="M27 118q-1-48 23-48t23 48z"/>
    <path class="line" d="M50 86h.1M50 96h.1M50 106h.1" stroke-width="4"/>
    <g fill={guest.hair}>
      match guest {
        :ada => <path d="M26 38a11 11 0 1 0 4 20h40a11 11 0 1 0 4-20z"/>
        :katherine => <circle cx="50" cy="42" r="32"/>
        else => {}
      }
    </g>
    <circle fill={guest.skin} cx="50" cy="48" r="25"/>
    <path fill={guest.hair} d="M25 47a25 25 0 1 1 50 0q-12-4-18-14q-12 12-32 14z"/>
    <Accessory guest={guest}/>
    <path class="line" d="M41 51v2M59 51v2" stroke-width="4.5"/>
    if is_cheering {
      <path fill="white" d="M43 60h14q0 8-7 8t-7-8z"/>
    } else {
      <path class="line" d="M44 61q6 6 12 0"/>
    }
  </svg>
}

view Arm(guest: Guest, x: Int, y: Int) {
  <path class="line" d="M50 88Q{x} 86 {x} {y}" stroke-width="11"/>
  <path class="line" d="M50 88Q{x} 86 {x} {y}" stroke-width="6" stroke={guest.coat}/>
  <circle fill={guest.skin} cx={x} cy={y} r="6"/>
}

view Accessory(guest: Guest) {
  match guest {
    :ada => <path fill="#ffb0d9" d="M50 22L34 12v18zl16-10v18z"/>
    :katherine => <path class="line" d="M48 52a7 7 0 1 0 0 .1h4a7 7 0 1 0 0-.1" stroke-width="2"/>
    :leonardo => <path fill={guest.coat} d="M23 36q-6-24 27-24t27 24q-27-10-54 0z"/>
    :maryam => <path fill="#ffe366" d="M14 34q6-7 16-7q0-17 20-17t20 17q10 0 16 7z"/>
    :srinivasa => <path fill="#fff6dc" d="M34 70q16 10 32 0l2 7l-8 3v18h-8V81q-12 0-20-4z"/>
  }
}
