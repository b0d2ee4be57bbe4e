# The Four-Digit Menagerie

A web page for children who like number patterns. Each pet is four digits, which are its head, body, legs and tail. Every night it subtracts its smallest arrangement from its largest and wakes up as the answer, so nearly all of them end up as the same contented 6174.

- **Meadow.** Pick a pet, choose its dinner, and press Next day. Cake means a birthday, and seven other foods each do another sum for one night. Make babies, hatch eggs, and grant visitors' wishes to get more food. There are hints, and Undo.
- **Album.** Thirty stickers for rare forms. Ten are for four of a kind, which is the only way to escape 6174 on cake alone.
- **Map.** The 55 forms that a birthday can land on, and the paths between them that your pets have walked. Each pet has a life story too, with every sum.
- **Guide.** Try any four digits. Each part has as many things to count as its digit.

The game is saved in the browser. It's written in Stet, whose pages are experimental, and it has only been tried in Chromium.

    stet run --watch                   # serves it at http://127.0.0.1:8080
    stet prove --thorough
    stet test --thorough --scripts
    stet release                       # writes the site to site/dist

## The rules that it keeps

**Every change is exact arithmetic, shown in full with leading zeros kept.**
- Proved: a birthday subtracts the same four digits in rising order from those in falling order. A baby has exactly two digits from each parent, each in its own place. Each night, every pet changes by the meal in its bowl, and then goes back to cake. A pet's recorded life has no gaps, from its egg or its parents to its present form.
- Proved: every sum in the working is true. The working starts from the pet's form and ends with its new one. A form is written as all four of its digits.
- Only tested: that each of the other foods does what its label says, that the numbers in a sum are padded with zeros, and that the screens show the right working.

**The same four digits always make the same creature.**
- One view draws every creature, and its shapes and colors come from the digits alone, though one that hasn't been met may be shown as its shadow. Nothing about drawing is proved. Tests count the features of all forty parts, and read the digits back from a picture on each screen.

**A visitor requests a form only after a short route to it has been found.**
- Proved: whenever a move brings a new wish, it's for a form that no pet has, and it comes with a route of one to three steps. A step is a night or a birth. The route starts from the player's own pets, needs no more food than they own, only has a baby if there's room, and works out at the wished-for form. When a pet takes that form, the visitor notices.
- Only tested: that visitors do come, that the routes can be played with the real moves, and that obeying the hints grants the wish.
- The promise is about the moment of the wish. A player can wander out of reach, and the visitor then says so and offers another.

**Other things that it tells its players.**
- Proved, by trying all 10,000 forms as the page is built: four of a kind becomes 0000, and everything else is 6174 within seven birthdays.
- Proved: changing a dinner or saying goodbye never makes or loses food. No move loses a form that has been met, though Undo and Start again do go back. A sticker is earned just when a form that fits it has been met.
- Only tested: which forms fit each sticker and how rare it is, the map, the garden, gifts, saving, Undo, playing in two tabs, and fitting a phone.

## Choices where the brief is silent

- All the pets age together, once for each press of Next day. No real time passes, and no pet dies.
- If an answer has five digits, a second sum takes away 10000. Halving an odd number shows its remainder, and leaves it behind. Two foods only move digits about.
- The meadow holds six pets, and the last can't leave. A baby can be a parent at once.
- Cake never runs out. Each night the garden grows one of the scarcest food, unless there are three of each already. The first four visitors each bring a new food.
- The route search follows one pet, or one baby that's born first. It doesn't look for routes that breed later on, so a clever player may beat it.

## The code

In site/src, rules/ has the game as plain functions, with its claims. state.stet saves it and keeps the history for Undo. art/ has the drawings, and views/ has the screens. saved/ records the layout of a saved game.

The page uses Stet's look, tabs, dialogs, toasts, icons, extra/undo and extra/zoomable. It leaves out extra/tree_view, since the map is a picture and not an outline; extra/data_table, since the grids here are of pictures, with nothing to sort or filter; and tooltips, since a child on a tablet can't hover, so each label is on the page.
