// How to play, and the way to start again.
import widgets/dialog
import ../art/creature { Creature }
import ../art/food { Food }
import ../art/guest { Portrait }
import ../art/hammock { Hammock }
import ../rules/form { Form, contented }
import ../rules/routes { max_steps }
import ../state
import ./popup { Popup }

pub view Help(on.close) {
  fn start_again() {
    detail = "Your pets, stickers and map will all be cleared."
    if await dialog.confirm(
      "Start again?",
      detail: detail,
      accept: "Clear it all",
      is_destructive: true,
    ) {
      state.start_again()
      await on.close()
    }
  }

  <Popup title="How to play" on.close={on.close()}>
    <ul>
      <Tip title="Every day is a birthday">
        view picture() { <Food meal={:cake}/> }
        "A pet puts its digits in order, largest first and then smallest first, and subtracts. The answer is its new head, body, legs and tail."
      </Tip>
      <Tip title="Nearly everyone becomes {contented}">
        view picture() { <Creature form={contented}/> }
        "On cake alone, it never takes more than seven birthdays. Can you find the pets that escape?"
      </Tip>
      <Tip title="Other foods do other sums">
        view picture() { <Food meal={:melon}/> }
        "Pick a pet and give it something else, for one night. When you're running low, the garden grows one more each night."
      </Tip>
      <Tip title="Babies mix their parents">
        view picture() { <Creature form={Form.of(6134)}/> }
        "A baby gets two digits from each parent, and you choose which. There's a wild egg to hatch each day, too."
      </Tip>
      <Tip title="A hammock keeps a number">
        view picture() { <Hammock/> }
        "Pick a pet and press Rest. It eats nothing, and stays as it is until you press Get up. There are two hammocks."
      </Tip>
      <Tip title="Breed four of a kind">
        view picture() { <Creature form={Form.of(7777)}/> }
        "A resting pet can still be a parent. Rest a 7712 until an egg brings a 3577, and they can have the baby 7777!"
      </Tip>
      <Tip title="Visitors make fair wishes">
        view picture() { <Portrait guest={:katherine} is_cheering={true}/> }
        "A visitor only asks for a creature that you can make in {max_steps} steps or fewer. A step is one night, or one baby."
      </Tip>
      <Tip title="Fill your album and your map">
        view picture() { <Creature form={Form.of(8888)}/> }
        "Rare numbers earn stickers, and each birthday adds a path to your map. It's all saved in this browser."
      </Tip>
      <Tip title="Ask for a sticker">
        view picture() { <Creature form={Form.of(4321)}/> }
        "Press Ask a visitor under an empty space in the album. If that sticker is near enough, the visitor wishes for it, and the hints show the way."
      </Tip>
    </ul>
    <footer>
      <button class="toy slim" on.click={await start_again()}>"Start again"</button>
      <button class="toy go" on.click={on.close()}>"Let's play"</button>
    </footer>
  </Popup>
}

view Tip(title: Str, picture: view(), children: view()) {
  <li>
    <div class="picture">picture()</div>
    <div><h3>{title}</h3><p>children()</p></div>
  </li>
}
