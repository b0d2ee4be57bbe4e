// A form's four digits, each on a tile of the same color as its part.
import ../rules/form { Form, Part }

pub view Tiles(form: Form, ...span) {
  <span class="tiles" role="img" aria-label="{form}" ...>
    for part in Part.all { <b class="digit-{form.digit(part)}">{form.digit(part)}</b> }
  </span>
}
