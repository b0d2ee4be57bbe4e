// The working for one change, chalked up in full.
import ../rules/form { Form }
import ../rules/meal { Meal }
import ../rules/working { Sum, working }
import ./tiles { Tiles }

// A night with no meal is a rest, which has no sum. The children go beside the sums.
pub view Blackboard(form: Form, meal: Meal?, children: view()) {
  live lines = meal.map(it => working(form, it)) else []

  <div class="blackboard" class.birthday={meal == :cake}>
    <div class="chalk" key={(form, meal)}>
      if meal is none {
        <p class="resting">"No sum tonight. It will stay as it is."</p>
      }
      for index, line in @lines key index {
        match line {
          :shuffle(from, how, to) => <p class="shuffle" class.alone={@lines.size == 1}>
            <Tiles form={from}/><span>{how}</span><Tiles form={to}/>
          </p>
          :sum(sum) => <Column sum={sum} label={line.written()}/>
        }
      }
      if @lines.size == 2 {
        <p class="note">"Five digits won't fit, so 10000 floats away."</p>
      }
    </div>
    children()
  </div>
}

view Column(sum: Sum, label: Str) {
  <div class="column" role="img" aria-label={label}>
    <div>{sum.top_text()}</div>
    <div class="bottom"><span>{sum.sign.symbol}</span>{sum.bottom_text()}</div>
    <div class="answer">{sum.answer_text()}</div>
    if sum.remainder > 0 { <small>"remainder {sum.remainder}"</small> }
  </div>
}
