# The Four-Digit Menagerie

This is a game in a web page, for children who like number patterns. Each pet is made of four digits, which are its head, body, legs and tail. On its birthday, it subtracts the smallest arrangement of its digits from the largest, and wakes up as the answer. Nearly every pet ends up as the same contented 6174, so the fun is in escaping that, with other foods and with babies.

## Start it and play

The page is written in Stet, whose pages are experimental, and it has only been tried in Chromium. Run this, and open http://127.0.0.1:8080.

    stet run --watch

A new game has three pets: Pip is 1233, Momo is 9457 and Bean is 0748. A visitor called Ada would love to meet 1234. Here is how to grant her wish.

1. Pip is already chosen, so press **Plus-one berry**. The blackboard shows that 1233 + 0001 is 1234.
2. Press **Next day**. Pip wakes up as 1234. The others ate cake and had birthdays, so Momo is 9754 − 4579 = 5175, and Bean is 8740 − 0478 = 8262.
3. Ada says "You made 1234!" Press **Take 3 Roly-polies**. You now have a new food, and another visitor comes.

In the **Meadow** you can also make babies, hatch eggs, rest a pet in a hammock, ask for a hint and undo a move. The **Album** has thirty stickers for rare numbers, and you can ask a visitor to wish for one. Ten are for four of a kind, which is the only way to escape 6174 on cake alone. The **Map** has the 55 numbers that a birthday can land on, and the paths that your pets have walked. The **Guide** lets you try any four digits. The game is saved in the browser as you play.

## What's proved, and what's only tested

The game's rules are proved, for every game and every move. Each sum is right, a move changes only what it should, and a resting pet keeps its number. Every new wish can be granted in three steps or fewer.

What a child sees and presses is only tested: the pictures, the layouts, the words of the hints, and that each button makes the right move. So are saving, playing in two tabs, Undo and Start again. Which numbers earn each sticker is tested for all 10,000, and the proofs about stickers take that as given.

    stet prove --thorough
    stet test --thorough --scripts     # the scripts in test/ need Python and Chromium
    stet release                       # writes the site to site/dist

## The rules

A *form* is a pet's four digits. A *move* is one thing that the player does in the game, such as serving a dinner or pressing Next day. Undo and Start again aren't moves: they replace the whole game, so they can take away a pet, a gift or a sticker.

Each heading but the last is a rule that must always hold. Below it come the parts that are proved, those that are only tested, and any choices that were made where SPEC.md is silent.

### Every change is exact arithmetic, shown in full with leading zeros kept

Proved:
- Cake brings a birthday. Each of the seven other foods does what its label says, though two only move digits about. A fifth digit or a remainder is left behind.
- Each night, every pet that's up changes by the meal in its bowl, and then goes back to cake. No other move changes a form.
- A baby has exactly two digits from each parent, each in its own place.
- On cake alone, four of a kind becomes 0000, and everything else is 6174 within seven birthdays.
- A life story has every meal and rest, from the egg or the parents to the present form, even where days that were alike are shown as one.
- The working leads from the pet's form to its new one. Its sum is true and is the one on the label, and each shuffle, such as "largest first", is what its name says. A second sum takes away 10000 just when the answer has five digits. The short working, as under a pet, leaves out only a birthday's two shuffles.
- A form is written as all four digits. So is each number in a sum, with a fifth if it has one, apart from a remainder and the 2 that doubles or halves.

It's only tested that the blackboard, the meadow and the life story show this working, with any remainder.

### The same four digits always make the same creature

One view draws every creature from its digits alone, though one that hasn't been met may be shown as its shadow. The compiler refuses a drawing that reads the game, random numbers or the clock (see package.stet). Nothing else about drawing is proved.

Only tested:
- Each of the forty parts sits in its place, and has as many things to count as its digit. Every screen draws the creature that it names.
- In all 10,000 forms, each thing to count is at least half in view and half the usual size of its fellows, even as a pet nods and wags. What its own part hides, such as the root of a spike, isn't counted as missing.

### Each move does what it says, and no more

Proved:
- A move is refused just when a rule forbids it, and then nothing changes. The meadow holds six pets, the last can't leave, and there's one egg a day.
- A dinner changes one bowl. A birth or an egg adds one pet, who can be a parent at once. A goodbye takes away the pet that was named. The other pets stay as they were.
- Cake never runs out. Other food only goes by being eaten, and only comes from the garden or a gift.
- Each night the garden grows one of the scarcest food that the player has had, unless there are three of each.
- A gift is three of the food that the visitor brought. That's a new food for as long as there is one.
- Each move but asking for a sticker records the pets' forms and last night's birthdays, for the album and the map. No move records anything else, or loses a record. The album has a sticker just when a form that earns it has been met.
- The nursery's list of babies leaves none out.
- As far as Stet's experimental model of a page is right, no button says goodbye or starts again until the player has said yes to a question, and the game's own notices go away by themselves.

Only tested:
- The pet who leaves is the one in the question, and no more than three notices show at once.
- The nursery offers each baby just once, eggs vary, and no two pets share a name.
- Once every food is known, a gift is the scarcest.
- The album says how rare each sticker is, and the map has each stone in its place.

All the pets age together, once for each press of Next day. No real time passes, and no pet dies. The first four gifts are new foods. The map shows only birthdays, and the other nights are in a pet's life story.

### A resting pet never changes until the player gets it up, and at most two rest

Proved:
- A resting pet keeps its form and its hammock, unless the move gets it up or says goodbye to it. Any pet that's up can rest if one of the two hammocks is free.
- Rest and Get up change only that pet. What was in its bowl goes back on the shelf. It can't be served, and it gets up with cake.
- It counts among the six, and can be a parent. Its baby is up.
- Days, eggs and the garden go on as usual, even if every pet rests. A night's rest isn't a birthday, so it adds no path to the map.

Rest can be pressed when both hammocks are taken, so that the player is told why not. That's only tested, as are the hammocks' pictures, their count and the words for a rest.

### A visitor requests a form only after a short route to it has been found

A *short route* follows one pet for one to three steps. A step is a night or a birth, and only the first can be a birth, if there's room. It uses the pets and food that the player has, and a resting pet can only be a parent in it.

Proved:
- Every new wish is for a form that no pet has, and has a short route at that moment.
- That route can be played with the real moves, whatever is in the bowls. It never needs a food that the player has never had. No move is refused, no pet gets up or lies down, and the visitor is delighted within three nights.
- The search finds every form that has a short route, by one of its shortest. After a move there's always a visitor, unless there's nothing to wish for but the form that was just turned down.
- A visitor keeps the same wish and gift until the player takes the gift, presses Another wish or asks for a sticker. Another wish never brings the same one straight back.
- A visitor is delighted just when a pet takes that form. The gift then waits until it's taken, whatever the move.

It's only tested that a new game has a visitor, and that wishes get longer.

A player can wander out of reach of a wish. The visitor then says so and offers another, but the wish stays until it's turned down, since a child may have a longer plan.

### A wish from an album space earns that sticker, and asking changes nothing but the wish

Proved:
- Of the forms that earn the sticker, the wish is for the one with the shortest route, and of equally near ones, the smallest number. If that's already the wish, it stays, with its gift. Otherwise it's a new wish, even at an empty gate, and its gift is chosen afresh. It may be one that was just turned down.
- Asking never changes a pet, a bowl, the food, the day, the album or the map.
- Asking is refused just when a gift is waiting, or when no form that earns the sticker has a short route. In the second case, a present wish that earns the sticker simply stays.
- A refusal for being too far away suggests getting a pet up just when one is resting. It doesn't work out whether that would help.
- The list of stickers for the visitor's bubble has just the missing ones that the wish would earn.

Only tested:
- Just the empty spaces have a button, which asks for its own sticker and names it for a screen reader. The meadow then shows, with the keyboard at the visitor.
- The button can be pressed even if asking will be refused. The player is told why, and the album stays open.
- The bubble shows its list of stickers, whether or not the child asked.

Only a short route counts here. So All eights is too far away in a new game, though the visitor's advice would know a way of three steps.

### The visitor sees a short way just when there is one, and the hints lead along it

A *way* is the visitor's advice. It allows more than a short route does, so it may be shorter. It's up to three steps, with nights and births in any order, from the pets that the player has now. Before a night, pets may lie down in free hammocks, which isn't a step, but none gets up. Every pet that's up changes each night, each birth needs room, and the dinners need no more food than is on the shelf and in the bowls. A way uses no egg, goodbye, or food that has yet to grow, so a player who uses those may beat the visitor.

It's proved that the search finds a way whenever there is one. That way is one of the shortest, and of those, it needs the fewest hammocks.

Only tested:
- The search's idea of a way matches what the real moves can do, and the visitor says how many steps it found. If there's no way and a pet is resting, the visitor adds that getting one up might help.
- Obeying the hints grants the wish in no more steps than were promised, whatever is in the bowls. They say whom to rest, then take back food that the way needs, and get every parent's dinner right before they say to press Next day. They never return to dinners that were tried that evening.
- A hint only says to rest a pet on the evening that it has to lie down. None gets a pet up, so it stays there after the wish is granted.

### A saved game is never lost, or replaced by an older one

None of this is proved. It's only tested.
- **Undo** goes back up to 100 moves, and also takes back Start again, but only until the page is reloaded. After that, a game that was cleared is gone. An egg that's undone and hatched again may differ.
- **Tabs** share one game, and one that was frozen catches up when it's looked at. A move is made on the game that was showing when it was chosen, or else refused, as when another tab plays while a goodbye is being asked about. Undo never goes back past another tab's move.
- **If the browser's storage is full,** the player is told and can play on, but a reload goes back to the last move that was saved.
- **If the browser is killed,** the game comes back with every move that was made more than two seconds before, though the test waits three. An earlier game may show for a moment as the page opens, and a move that's made in that moment gives way to the latest game.
- **A save is checked each time that it's read.** It has to have one to six pets, no more than two of them resting, and each life has to follow from its meals and rests. So changing a food's arithmetic would make every game unreadable that has a pet who ate it. The wish, the food and the discoveries are taken on trust, though the visitor's advice is worked out afresh.
- **If a save can't be read,** nothing is rescued from it, and no older game is shown instead. The player is warned before a move takes its place. Its text is kept under "menagerie.unread", or left where it is if an older version saved it.
- **Older saves** open whole, with both hammocks free if they're from before there were any. A page from that time can't read a game in which a pet is resting or has rested, and warns the player.
- **The game is kept in Stet's `:unsent` storage,** and older versions kept it in `:local`. A game there is shown until the first move is saved. After that it's ignored, even after Start again, so more play in such an older tab is dropped with no warning. It's never changed or removed, so it goes on using its share of the browser's 5 MB.

### Windows and larger text

The layout goes by the window's width in pixels, and site/layouts.css has the full list.

| Width | Layout |
|-|-|
| Over 1100 | The dinners are beside the meadow. In a laptop's wide, short window, four to six pets stand in one row. |
| 861 to 1100 | The dinners are still beside the meadow, which has the phone's smaller bubble, sun and buttons. |
| Up to 860 | The dinners are below the meadow. Tapping a pet scrolls just far enough to show them and Rest. |

Those widths are for the usual font size. Larger text brings the layout of a window that's narrower in proportion, so at 24 pixels the dinners are below the meadow up to 1290 wide.

Only tested:
- For six games, in windows from 320 to 1920 wide, each pet's number and sum, and all of the wish, can be brought into view with nothing over them, once any notices have gone. No digit is cut off or covered on the blackboard, and every screen fits across a phone.
- The meadow's buttons are in one row, on a strip that stays at the window's foot if the meadow is too tall. From 860 to 1100 wide, six pets leave the top row, the sun and the buttons tidy.
- At the usual font size, from 1280 by 650 up, the pets, their sums and the buttons show without scrolling. The whole map fits at 1280 by 800.
- With the font size at up to 24 pixels, from 390 wide, the numbers, sums and wish can still be brought into view, the sun is clear of the bubble, and no screen scrolls sideways. Text grows with the setting, except on the map and the blackboard, where it's fitted to the frame.
- The map never fills the window, so one finger can both pan it and scroll past it. On a phone that's held sideways, the stone's sums are beside it. In a window under 700 wide, or a sideways one up to 860, it opens at twice the size, on the chosen stone. A stone that the keyboard reaches comes into view, at the same zoom.

In a narrow window, the keyboard's focus can be behind the meadow's buttons or the Guide's card.

## The code

| Where | What |
|-|-|
| site/src/rules/ | The game as plain functions, with its claims. Start at `Game.play` in game.stet. routes.stet searches for new wishes, ways.stet for advice, and proofs/ has the three long proofs. |
| site/src/state.stet | Saving, and the history for Undo. saved/ records the shape of a saved game. |
| site/src/art/, site/src/views/ | The drawings and the screens. |
| site/layouts.css | The layouts' names and widths, and the heights that several stylesheets share. |
| test/ | Scripts for what a page test can't do: they kill the browser, change its font size and measure what covers what. test/saves/ has an old save, whose text must never change. |

A file's tests are beside it, in a .tests file of the same name. Four subjects span several files, and have their own: saving.tests, two_tabs.tests, views/asking.tests and views/layouts.tests. The page tests share views/helpers.tests.

The page uses Stet's look, tabs, dialogs, toasts, icons, extra/undo and extra/zoomable, and Tailwind only to name its layouts. It leaves out extra/tree_view, since the map is a picture and not an outline; extra/data_table, since the grids here are of pictures, with nothing to sort or filter; and tooltips, since a child on a tablet can't hover, so each label is on the page.
