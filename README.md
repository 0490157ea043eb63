# Shave the Spit

Shave the Spit is a puzzle about a kebab cone, and it's played in a web browser. You turn the cone
on its spit and shave it to fill a line of exact orders. The knife is straight, so it takes only
what sticks out, and every turn cooks the far side. The aim is to serve everyone in as few moves as
you can, before anything burns.

There are twelve levels, a special for each day and any number of surprises, and each of those is
called a *cone*. The page is written in Stet, whose pages are experimental, and it has been tried
only in Chromium.

## Start it, and win level 1

You need Stet, and Node 22.15 or later. Run this in the project's folder, and open
http://127.0.0.1:8080.

    stet run

The map has a column for each side of the cone, from A to E, with each ring's layers running out
from the skewer. The pieces that touch a column's dashed line are its next cut. Click a side to turn
it to the knife, and click it again to shave it.

Mira's ticket asks for meat and pepper, and Otto's for onion, meat and meat.

1. Click side C. The page says "Side C is just what Mira ordered. Shave it!"
2. Click C again. The page says "Mira takes the plate."
3. Click side E. The first turn cooked it, and now the page says "Side E is just what Otto ordered."
4. Click E again. A card says "Served in 2 moves".

That's *par*, the fewest moves possible, so it earns three stars. It also earns a chef's hat, since
you had no *help*. Help is a hint, which names the best next step, or a *Rewind*, which goes back to
your mistake. A *step* is a turn or a shave.

You can also pick a side by its letter. S shaves, Z undoes, Backspace rewinds, R starts over, H
gives a hint, M opens the menu and ? shows the rules. The letter keys need a Latin layout.

## What's proved

`stet prove` proves these for every cone and every step. [The rules](#the-rules) has the details.

- **Turning, cooking, shaving, serving and winning follow their rules.** A step that they allow is
  never refused, any other changes nothing, and no served plate is wrong, undercooked or burnt.
- **The warnings are true.** A side says "burns" exactly when turning to it would end the game,
  though the letters after that word are only tested. A cut is judged acceptable exactly when it
  would be served, and a game that the commentary takes for lost can't be won.
- **Every par can be done, and can't be beaten.** The levels' pars are written by hand, so the proof
  runs the search on all twelve.
- **A hint is right about the position that it searched.** Its plan wins in the fewest moves, and if
  it says that there's no way to finish, there's none. It's only tested that this is the position on
  the screen, and that the hint goes when that changes.
- **Rewind finds the position that its rule promises,** with the right mistake and the best finish,
  and asks to go back to no other. It's only tested that the game lands there, and that a change
  calls it off.
- **Stars, best scores and hats are worked out by their rules.** Only playing a step can record a
  score or a hat, and recording one never worsens a score or loses a hat. It's only tested that
  every win is recorded, with its true move count, and that nothing else is.
- **Every hint and Rewind marks the game as helped** before it searches. No step, Undo or Rewind
  clears the mark, and Start over clears it only after a win.
- **Undo takes back the last step, or gives back the very game that a Start over or Rewind left,**
  with its steps, its help and any hat. It's only tested that a reload and the menu then count a win
  as won.
- **An unfinished game comes back from what's saved of it,** with its steps and its help, and
  marking it as helped costs it no step. Whatever is in storage, the game in play is one that the
  rules reach. It's only tested that the right copy is saved and found, and that a reload changes
  none.
- **Every step that's played asks for a sound** if the sound is on, and for none if it's off. Only
  playing can make one.

What's proved of the page itself, such as when it marks help or makes a sound, rests on Stet's
experimental model of a page.

## What's only tested

`stet test --scripts` runs the tests, which need Chromium.

- **That the page applies the rules.** Tests check that each button and key applies the right one to
  the game on the screen, and that the page shows and saves the answer. Random play in two tabs is
  compared with a plain model, and Rewind with asking for a hint after each Undo. All of the rules
  below that aren't named above are only tested.
- **That a day's special never changes.** Every day of 2027 is pinned. A change to the dealer's
  draws, the estimate, or the search's order or budget can change the cones and keep every proof, so
  if those tests fail, put the change back. An upgrade of Stet can change them too, since it doesn't
  promise the order in which a Heap gives out ties.
- **That a search or a deal ends, and in good time.** The search settles every level and some 350
  other games, and is compared with trying every sequence of steps. A dead end on a big cone can be
  slow, and more so in a hidden tab. On level 11, a hint takes about 13 seconds after turning to D,
  and a Rewind has taken 24 after shaving D and then C.
- **That the page can be read.** The map is read back from its pixels, and so is the text's contrast
  with forced colors. The page fits five widths from 320 pixels up, and three phones held sideways.
  Whatever a side's button shows is also given to a screen reader.

The picture of the shop has only a spot check, and was otherwise judged by eye, as were the
animations. The tests count the sounds that are asked for, but nobody has listened to them.

## The rules

Six things must always hold.

1. Only playing changes a best score. Keeping, dropping, rewinding or bringing back a game never
   does.
2. A game that comes back is the one that the player left on that cone, with the very steps taken,
   and never one that the rules couldn't reach. Undo brings back only the game that was just left.
3. A reload or a hint never puts an older game in place of a later unfinished one.
4. A hint shows only if it has been asked for since the position last changed.
5. Rewind lands only on a position from this very game, and it's the latest that can be won, or won
   at par, as promised.
6. A hat is earned only by a win at par in a game that wasn't helped, and is never lost.

### Turning and shaving

- A move turns any other side to the knife, and may then shave it once, unless it's bare. A cut
  takes exactly the pieces at the greatest radius in that column.
- A cone has five or seven sides, and the two opposite the knife face the grill. Only their exposed
  pieces cook. The sides that pass the grill on the way don't.
- A piece goes from raw to seared, done, crisp and burnt. One burnt piece ends the game, even if the
  last order is at the knife.
- The line is served from the front. An order is accepted only when its ingredients match the cut
  from top to bottom, and every piece is done or crisp. Any other cut is scrap, at no cost but the
  pieces. The game is won once everyone is served.
- The page says that a game is lost when a piece burns, or a cut that's needed has gone. It doesn't
  search unasked to say so sooner, since that gives away the puzzle. Wherever it or a hint says that
  there's no way to finish, it suggests Rewind.
- If the side at the knife can't be shaved, picking it or pressing S says why. That isn't help, and
  a hint or a Rewind stays. The reason goes when a hint would, or when help is asked for.

### Undo and Start over

- Undo takes back one step. It also takes back a Start over, a Play again or a Rewind that moved the
  game, won or not, and further Undos go on back through that game. Only the latest of those can be
  taken back, and the chance ends at the next step, reload or change of cone.
- With no move made, Start over does nothing, so that chance stays, and so does a hint.
- A win that Undo brings back has its move count, served tickets and result card. It's then a win
  like any other to Rewind, Play again, a reload and the menu.
- Picking a won cone in the menu, Next cone and Surprise me can't be undone.

### Hints and Rewind

- A hint and a Rewind's words replace each other. Either goes at the next step, Undo, Start over or
  change of cone, which also calls off its search, and stays away until it's asked for again.
- While either searches, the page says so and stays playable, and neither guesses or gives up. After
  1,500 positions, a hint says that it's still looking. Both see at once that a cut would burn
  before it was done. A Rewind takes at least a fifth of a second, so that even a quick one can be
  called off.
- From a game that can't be won, burnt or not, Rewind goes back to the latest position that can be.
  From one that was won over par, or can only be, it goes back to the latest that can be won at par.
  Otherwise it moves nothing, and says "You're on course for par."
- Rewind names the earliest step that it took back, and then the best finish. It lights no side.
- Rewind is disabled before the first move and after a win at par, and its key then does nothing.
  The result card offers it after a win over par.

### Stars, help and the hat

- Par earns three stars, up to two more moves earn two, and any other win earns one. Stars and best
  scores take no account of Undo or help. The browser keeps the best score for each level and
  special.
- A game is helped from the moment that a hint or Rewind is asked for, even if it's called off, and
  the page then shows "Helped". Undo isn't help, and nor is the key of a disabled button.
- A game stays helped through Undo, Start over, reloads and changes of cone, even with no move made.
  Only starting afresh after a win clears that, and if Undo brings the win back, its help comes too.
- A hint between Play again and its Undo makes the game helped from there on, until it next starts
  afresh after a win. The win came before that hint, so its card keeps any hat.
- The result card shows the hat if this win earned it, and otherwise says what would have. The menu
  shows the best stars and any hat for each level, and for today's special once it's won. A
  surprise's aren't kept.

### Cones and kept games

- The specials are dealt in the browser, and none may change. The day is the one on the player's own
  calendar. A special that's open at midnight can still be finished, and counts for its own day, but
  it's kept only until another cone is opened.
- Each level, today's special and the latest surprise keep their own unfinished game in the browser,
  as it stands after any Undo or Rewind. Unfinished means not won, so a burnt game is kept too.
  Dealing a new surprise replaces the last.
- Opening a cone, by the menu or by Next cone, goes on with its kept game, and Undo can take back
  each of its steps. Otherwise the cone starts afresh. Picking the unfinished cone that's open only
  closes the menu.
- A reload opens the cone that was open. After a win, or on an earlier day's special with no move
  made, it opens the first level that hasn't been won, or else the day's special.
- The menu marks a kept game that has moves, as in "5 moves in". It offers "Back to the surprise"
  while the latest is unfinished, even with no move made. An open menu always says what it would if
  it were opened again.

### The screen and the sound

- With the sound on, every step that's played starts a sound, and the browser keeps that switch. A
  Rewind plays none. A kept game or a win that comes back plays none either, and acts out no step.
- For 0.6 seconds after a winning shave, no click, tap, Enter or Space presses a button of the
  result card, and a click on it doesn't move the focus. A press that begins then never counts,
  however long it's held. The other keys work at once.
- A card that Undo brings back shows and works at once. It leaves the focus alone, so that Enter on
  Undo can't land on Next cone.
- In a window that's wider than it's tall and at most 500 pixels high, the shop is left out, and the
  map stands beside the tickets, the commentary and the buttons.
- With forced colors, the menu's entry for the open cone has the others' colors, and a thick border.

## The rare cases

### Several tabs

- Another tab never changes the game on this tab's screen, or marks it as helped. A reload opens
  this tab's cone, and a new tab opens the one that was last opened or played in any.
- Tabs on different cones keep both games. On the same cone, the later change is the one kept: a
  step, an Undo, a Start over or a Rewind that moves the game. A reload isn't a change.
- Help is about the game on the screen. If another tab has left a later unfinished game on that
  cone, that one keeps its steps, and is marked as helped too.
- Picking the open cone goes on with such a later game, as a reload does, without any hint, Rewind
  or chance to undo a Start over.
- A tab that's still on an earlier day's special or a replaced surprise keeps that game through its
  own reloads, until it opens another. Once that cone's saved game has been dropped, each tab on it
  comes back to its own, until one of them makes a later change. Help in one marks the others' too.

### Full, damaged or older storage

- With storage full, play goes on, and a game that can't be saved is kept until the page is left.
  What was saved of it before is dropped, so that an older position never comes back in its place.
- If a kept game can't be read, or the rules couldn't have reached it, that cone starts afresh. Help
  is kept with its game, so it goes with one that can't be saved or read.
- What was saved before there were hats still opens. Such a score has no hat, and such a game isn't
  helped.

## Known limits

- With storage full, help can drop another tab's later game.
- Another tab's hint alone counts as a later game.
- A surprise that another tab has won is offered again only after a move or a hint on it.
- Help on a replaced surprise or an earlier day's special may not reach another tab's copy, if some
  tab opens another cone before that one is reloaded.
- A fresh start after any win can earn the hat, whatever help was seen before.
- With forced colors, a hint lights no side.

## The code

`stet run --watch` rebuilds the page as you edit it, and `stet release` writes the site to
site/dist.

| In site/src | What it has |
|-|-|
| rules/ | The pieces, the spit, the orders and the game, and what a win is |
| solver/ | An A* search, its estimate and their proofs, and the dealer of new cones |
| cones/ | The levels, specials and surprises, their stars, and the customers |
| attempts/ | A try at a cone: its Undo, its help and hat, its Rewind, what's saved of it, and which copy wins |
| awards/, records.stet | The best scores and the hats, and the browser's copy of them |
| session.stet, chef.stet | The game in play, and its hint or Rewind |
| shelf.stet, first_cone.stet | The kept games in the browser's storage, and the one that the page opens on |
| calendar.stet | Which special is today's |
| draw/, views/ | The map and the shop on 2D canvases, and the markup round them |

Tests lie beside the file that they check. Those of Undo, of help and hats, and of several tabs
cross many files, so each has one of its own, and helpers.tests has what the page's tests share.

The page uses Stet's look, icons, dialog and shortcuts. It leaves out toasts, since its one line of
commentary has to stay in view, and tooltips, since each side already says what a turn would cook,
which also works on a phone. It leaves out extra/gestures too, as a side is a plain button and
nothing is dragged, and extra/undo, since a game is kept as its steps, which are all that Undo
needs.
