# The Four-Digit Menagerie

A web page for children who like number patterns. Each pet is four digits, which are its head, body, legs and tail. Every night it subtracts its smallest arrangement from its largest and wakes up as the answer, so nearly all of them end up as the same contented 6174.

- **Meadow.** Pick a pet, choose its dinner, and press Next day. Cake means a birthday, and seven other foods each do another sum for one night. Make babies, hatch eggs, and grant visitors' wishes to get more food. There are hints, and Undo.
- **Hammocks.** Two pets at a time can rest, and keep their numbers until a mate is ready.
- **Album.** Thirty stickers for rare forms. Ten are for four of a kind, which is the only way to escape 6174 on cake alone. Ask a visitor for one that's missing, and if it's near enough, the hints lead to it.
- **Map.** The 55 forms that a birthday can land on, and the paths between them that your pets have walked. Each pet has a life story too, with every sum.
- **Guide.** Try any four digits. Each part has as many things to count as its digit.

The game is saved in the browser. It's written in Stet, whose pages are experimental, and it has only been tried in Chromium.

    stet run --watch                   # serves it at http://127.0.0.1:8080
    stet prove --thorough
    stet test --thorough --scripts     # the scripts in test/ need Python and Chromium
    stet release                       # writes the site to site/dist

## The rules that it keeps

A *form* is a pet's four digits. A *move* is one thing that the player does in the game, such as serving a dinner or pressing Next day. Three limits apply to all the proofs below.
- They're about the game's rules. That a screen shows the right thing, and that a button makes the right move, is only tested.
- Undo and Start again aren't moves. They replace the whole game, so they can take away a pet, a gift or a sticker. What they do is only tested, as are saving and playing in two tabs.
- Which forms earn each sticker is only tested, though for all 10,000. The proofs about stickers take that as given.

**Every change is exact arithmetic, shown in full with leading zeros kept.**
- Proved: a birthday subtracts the smallest arrangement of a pet's digits from the largest. Each of the other seven foods does what its label says, for every form, except that a fifth digit or a remainder is left behind. A baby has exactly two digits from each parent, each in its own place.
- Proved: each night, every pet that's up changes by the meal in its bowl, has that meal added to its life, and goes back to cake. No other move changes a pet's form. A pet's life story has no gaps, from its egg or its parents to its present form, even where days that were alike are shown as one.
- Proved: the working starts from the pet's form and ends with its new one. Its sum is true, and is the one on the food's label. A second sum takes away 10000 just when the answer has five digits. Each shuffle of the digits, such as "largest first", is what its name says. The short working, as under a pet, leaves out only a birthday's two shuffles.
- Proved: a form is written as all four of its digits. So is each number in a sum, with a fifth if it has one, apart from a remainder and the 2 that doubles or halves.
- Only tested: that the screens show this working. For each food, sums that were worked by hand, with leading zeros, are read back from the blackboard, from under the pet and from its life story. No digit is cut off, or covered on the blackboard, in windows from 320 pixels wide.
- Only tested, for six games in windows from 320 to 1920 wide: each pet's number and sum, and all of the wish, can be brought into view with nothing over them, once any notices have gone. At the usual font size, from 1280 by 650 up, the pets, their sums and the buttons all show without scrolling.
- Only tested, with the browser's font size at up to 24 pixels, in windows from 390 wide: those can still be brought into view, the sun is clear of the bubble, and no screen scrolls sideways. The screens' text grows with the setting, apart from what's on the map and the blackboard, which is fitted to them.

**The same four digits always make the same creature.**
- One view draws every creature, and its shapes and colors come from the digits alone, though one that hasn't been met may be shown as its shadow. The compiler refuses a drawing that reads the game's state, even by way of a view, or random numbers or the clock (see package.stet).
- Nothing else about drawing is proved. Tests count the features of all forty parts, and check where each sits. They read the digits back from the pictures in the meadow, on the blackboard, at the gate, and in the nursery, the life story, the album, the map and the guide.
- Only tested, for all 10,000 forms: each thing to count is at least half in view, and at least half the usual size of its fellows, even as a pet nods and wags. What its own part hides, such as the root of a spike, isn't counted as missing.

**A resting pet never changes until the player gets it up, and at most two rest.**
- Proved: whatever the move, a resting pet keeps its form and its hammock, unless that move gets it up or says goodbye to it. No more than two rest, and any pet that's up can rest if a hammock is free.
- Proved: Rest and Get up change only that pet, and make or lose no food. What was in its bowl goes back on the shelf. It can't be served, and it gets up with cake.
- Proved: a resting pet counts among the six, and can be a parent. Its baby is up, and a goodbye frees its hammock.
- Proved: days, eggs and the garden go on as usual, even if every pet rests. A night's rest is added to the pet's life, and isn't a birthday, so it adds no path to what has been discovered.
- Only tested: the hammocks' pictures and count, the words for a rest, that a third pet's refusal is shown, and that older saves open whole, with both hammocks free.

**A visitor requests a form only after a short route to it has been found.**
- A *short route* follows one pet for one to three steps. A step is a night or a birth, and only the first can be a birth. It uses the pets and food that the player has, and only has a baby if there's room. A resting pet can only be a parent in it.
- Proved: every new wish is for a form that no pet has, and has a short route at that moment.
- Proved: that route can be played with the real moves, whatever is in the bowls. None of them is refused, no pet gets up or lies down, and the visitor is delighted within three nights. It never needs a food that the player has never had.
- Proved: a visitor keeps the same wish and gift until the player takes the gift, presses Another wish or asks for a sticker.
- Proved: a visitor is delighted just when a pet takes that form, and stays so until the gift is taken. Another wish never brings the same one straight back.
- Proved: the search for wishes finds every form that has a short route, by one of its shortest. After a move there's always a visitor, unless there's nothing to wish for but the form that was just turned down.
- Only tested: that a new game has a visitor.
- The promise is about the moment of the wish. A player can wander out of reach, and the visitor then says so and offers another.

**A wish from an album space earns that sticker, and asking changes nothing but the wish.**
- Proved: unless asking is refused, the wish is then for a form that earns the sticker. It's the one with the shortest route, and of equally near ones, the smallest number. If that's already the wish, it stays, with its gift. Otherwise it's a new wish like any other.
- Proved: asking never changes a pet, a bowl, the food, the day, the album or the map.
- Proved: asking is refused just when a gift is waiting, or when no form that earns the sticker has a short route. In the second case, a present wish that earns the sticker simply stays.
- Proved: a refusal for being too far away suggests getting a pet up just when one is resting. It doesn't work out whether that would help.
- Proved: whatever the move, a gift that's waiting stays until it's taken.
- Proved: the list of stickers for the visitor's bubble has just the missing ones that the wish would earn.
- Only tested: that the bubble shows that list, whether or not the child asked; that just the empty spaces have a button, which asks for its own sticker and names it for a screen reader; that the meadow then shows, with the keyboard at the visitor; and the words of a refusal.
- Measured in Chromium: with five or six pets and three of every food, the slowest of 57 asks took 46 ms, including the meadow and its advice.

**The visitor sees a short way just when there is one, and the hints lead along it.**
- A *way* allows more than a short route does. It's up to three steps, with nights and births in any order, from the pets that the player has now. Before a night, pets may lie down in free hammocks, which isn't a step, but none ever gets up. Every pet that's up changes each night, each birth needs room, and all the dinners together need no more food than the player owns, on the shelf or in bowls. A way uses no egg, goodbye, or food that has yet to grow, so a player who uses those may beat the visitor.
- Proved: the search behind the advice finds such a way to the wished-for form whenever there is one, and what it finds is one of the shortest. Of those, it needs the fewest hammocks.
- Only tested: that the search's idea of a way matches what the real moves can do, and that the visitor says how many steps were found. If there's no way and a pet is resting, the visitor adds that getting one up might help.
- Only tested: that obeying the hints' words grants the wish in no more steps than were promised, whatever is in the bowls. They say whom to rest, then take back food that the way needs, and get every parent's dinner right before they say to press Next day. They never get a pet up, or return to dinners that were tried that evening.
- Measured in Chromium: with three of every food and a wish that's three steps away or out of reach, a click usually takes 10 to 25 ms. The slowest of about 500 took 54 ms.

**A saved game is never lost, or replaced by an older one.** All of this is only tested.
- If the browser's storage is full, the player is told and can play on, but a reload goes back to the last move that was saved.
- After the browser is killed, the game comes back with every move that was made more than two seconds before. A script kills Chromium three seconds after the last move. The page may show an earlier game for a moment as it opens, and a move that's made in that moment gives way to the latest game.
- The game is kept in Stet's `:unsent` storage. One that an older version of the page saved, in `:local`, is shown until the first move is saved. After that it's ignored, even after Start again, so any more play in a tab from before the saves moved is dropped, with no warning. It's never changed or removed, so it goes on using its share of the browser's 5 MB.
- If a save can't be read, the player is warned before a move takes its place, and no older game is shown instead. Its text is kept under "menagerie.unread", or left where it is if an older version saved it.

**Each move does what it says, and no more.**
- Proved: a move is refused just when a rule forbids it, such as a seventh pet or a second egg in a day, and then nothing changes. A dinner changes one bowl. A birth or an egg adds one pet, and a goodbye takes away the one that was named. The other pets stay as they were.
- Proved: food only goes by being eaten, and only comes from the garden or a gift. A gift is three of the food that the visitor brought, which is a new one for as long as there are any. Each night the garden grows one of the scarcest food that the player has had, unless there are three of each.
- Proved, as far as Stet's experimental model of a page is right: no button says goodbye or starts again unless the player has said yes to a question. That the pet who goes is the one in the question is only tested.
- Proved, on the same model: the game's own notices all go away by themselves. That no more than three show at once is only tested.
- Only tested: that a move is made on the game that was showing when it was chosen, or else not at all.
- Only tested: that the nursery offers each baby just once (it's proved to offer them all), that eggs vary, that no two pets share a name, and that wishes get longer.

**Other things that it tells its players.**
- Proved, by trying all 10,000 forms as the page is built: four of a kind becomes 0000, and everything else is 6174 within seven birthdays.
- Proved: each form that a move gives a pet, and each birthday, is recorded for the album and the map. No move records anything else, or loses a record. The album has a sticker just when a form that earns it has been met.
- Checked each time that a saved game is read: it has one to six pets, no more than two are resting, and each life follows from its meals and rests. If not, it counts as unreadable. Its wish, its food and its discoveries are taken on trust, though the visitor's advice is worked out afresh.
- Only tested: how rare each sticker is; how the map is laid out; that a stone which the keyboard reaches comes into view, at the same zoom; that the whole map fits at 1280 by 800; that one finger can pan it, and get past it to the sums and back to the tabs; that six pets leave the top row, the sun and the meadow's buttons tidy in windows from 860 to 1100 wide; and fitting a phone.

## Choices where the brief is silent

- All the pets age together, once for each press of Next day. No real time passes, and no pet dies.
- If an answer has five digits, a second sum takes away 10000. Halving an odd number shows its remainder, and leaves it behind. Two foods only move digits about.
- The meadow holds six pets, and the last can't leave. A baby can be a parent at once.
- Cake never runs out. Each night the garden grows one of the scarcest food, unless there are three of each already. The first four visitors each bring a new food.
- A new wish's route follows one pet, or one baby that's born first. The visitor's advice may know a shorter way.
- A wish that's out of reach stays until the player turns it down, since a child may have a longer plan.
- A sticker with no short route isn't wished for, and routes are counted as for any new wish. So All sevens is too far away in a new game, and so is All eights, though the visitor's advice would know a way of three steps. The present wish stays.
- Ask a visitor can be pressed for a sticker that's too far away, or while a gift is waiting, so that the player is told why not. The album then stays open.
- A wish from the album has its gift chosen afresh, as after Another wish. It may be one that was just turned down, and it brings a visitor to an empty gate.
- Nothing is rescued from an unreadable save. Changing a food's arithmetic would make every game unreadable that has a pet who ate it.
- A hint only says to rest a pet on the evening that it has to lie down. The pet stays there after the wish is granted.
- Rest can be pressed when both hammocks are taken, so that the player is told why not.
- A page from before there were hammocks can't read a game in which a pet is resting or has rested. It warns the player, as for any unreadable save.
- The map shows only birthdays. The other nights are in a pet's life story.
- The map never fills the window, so that a finger can always scroll the page. On a phone that's held sideways, the stone's sums are beside it. In a window under 700 pixels wide, or a sideways one up to 860, it opens at twice the size, on the chosen stone.
- Where the dinners are below the meadow, tapping a pet scrolls just far enough to show them and Rest.
- The meadow's buttons are in one row, on a strip of their own. If the window is too short for the meadow, the strip stays at its foot. In a laptop's wide, short window, four to six pets stand in one row.
- In a window from 861 to 1100 pixels wide, the dinners stay beside the meadow, which has the phone's smaller bubble, sun and buttons.
- These widths are for the usual font size. Larger text brings the layout of a window that's narrower in proportion, so at 24 pixels the dinners are below the meadow up to 1290 wide.
- In a narrow window, the keyboard's focus can be behind the meadow's buttons or the Guide's card.
- Undo goes back up to 100 moves, and also takes back Start again, but only until the page is reloaded. After that, a game that was cleared is gone. An egg that's undone and hatched again may differ.
- Tabs share one game, and one that was frozen catches up when it's looked at. If another tab changes the game after a move was chosen, as while a goodbye is being asked about, the move is refused. Undo doesn't go back past another tab's move, even one that was made while this tab was frozen.

## The code

In site/src, rules/ has the game as plain functions, with its claims, and rules/proofs/ has the three long proofs. routes.stet is the search for new wishes, and ways.stet the one for advice. state.stet saves it and keeps the history for Undo. art/ has the drawings, and views/ has the screens. saved/ records the layout of a saved game. The scripts in test/ do what a page test can't: they kill the browser, change its font size, and measure what covers what.

The page uses Stet's look, tabs, dialogs, toasts, icons, extra/undo and extra/zoomable. It leaves out extra/tree_view, since the map is a picture and not an outline; extra/data_table, since the grids here are of pictures, with nothing to sort or filter; and tooltips, since a child on a tablet can't hover, so each label is on the page.
