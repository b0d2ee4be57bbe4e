import ./art/creature { Creature }
import ./rules/form { Form }

view Page() {
  <main>
    for number in [
      0, 1111, 2222, 3333, 4444, 5555, 6666, 7777, 8888, 9999, 6174, 1233, 9450, 768, 3087, 8352,
      2916, 4805, 5629, 7591,
    ] {
      <Creature form={Form.of(number)} width="250"/>
    }
  </main>
}
