// The field guide, where any four digits can be tried. Nothing here changes the game.
import icons { Icon }
import ../art/creature { Creature, PartPicture, describe, part_name }
import ../rules/form { Digit, Form, Part, contented }
import ../rules/pet { days_until_settled }
import ../rules/stickers { stickers_for }
import ./story { Story }
import ./tiles { Tiles }

var form = Form.of(2026)

pub view Guide() {
  <div class="guide">
    <section class="sheet specimen" aria-label="Your creature">
      <Creature form={@form} class="picture"/>
      <Tiles form={@form} class="number"/>
      <p>"It's {describe(@form)}."</p>
      <ul class="earns" aria-label="Stickers that it would earn">
        for sticker in stickers_for(@form) { <li><Icon name={icons.sticker}/>{sticker.title}</li> }
      </ul>
    </section>
    <section class="sheet">
      <h2>"Try any four digits"</h2>
      <p>"Each digit picks one part, and you can count it. Try the year that you were born!"</p>
      for part in Part.all { <Choices part={part}/> }
    </section>
    <section class="sheet future">
      <h2>{fate(@form)}</h2>
      <Story
        first={@form}
        first_title="To begin with"
        first_detail=""
        days={days_until_settled(@form)}
      />
    </section>
  </div>
}

view Choices(part: Part) {
  <div class="choices" role="group" aria-label={part.name}>
    <h3>{part.name}</h3>
    for number in 0..10 {
      digit = Digit(number)
      <button
        class="plain digit-{digit}"
        aria-label="{digit}: {part_name(part, digit)}"
        aria-pressed={@form.digit(part) == digit}
        on.click={@form = @form.with_digit(part, digit)}
      >
        <PartPicture part={part} digit={digit}/>
        {digit}
      </button>
    }
  </div>
}

fn fate(start: Form) -> Text {
  if start.is_settled() { return "No birthday will ever change {start}" }
  if start.is_all_one_digit() { return "It escapes {contented}, and falls asleep as 0000" }
  "On cake alone, it's {contented} after {days_until_settled(start).size.with_noun("birthday", "birthdays")}"
}
