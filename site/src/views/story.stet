// A life, told as a row of pictures with the working that leads from each to the next.
import ../art/creature { Creature }
import ../art/food { Food }
import ../rules/form { Form }
import ../rules/meal { after_night }
import ../rules/pet { Day, chapters }
import ../rules/working { short_working }
import ./tiles { Tiles }

pub view Story(first: Form, first_title: Str, first_detail: Str, days: [Day]) {
  <ol class="story">
    <li>
      <NumberedCreature form={first}/>
      <strong>{first_title}</strong>
      <small>{first_detail}</small>
    </li>
    for index, chapter in chapters(days) key index {
      form = chapter.day.form
      <li>
        <NumberedCreature form={after_night(form, chapter.day.meal)}/>
        if chapter.day.meal is some(meal) {
          <strong>
            <Food meal={meal} width="22"/>
            if chapter.length == 1 { {meal.title} } else { "{chapter.length} {meal.plural}" }
          </strong>
          for line in short_working(form, meal) { <small class="sum">{line}</small> }
        } else {
          <strong>"{chapter.length.with_noun("night's", "nights'")} rest"</strong>
          <small>"Stayed {form}"</small>
        }
      </li>
    }
  </ol>
}

view NumberedCreature(form: Form) {
  <Creature form={form} class="picture"/>
  <Tiles form={form}/>
}
