# Shave the Spit

A puzzle about a kebab cone. The knife is straight, so it takes only what sticks out, and every turn
of the spit cooks the far side. Fill a line of exact orders in few moves, before anything burns.

There are twelve levels, a special for each day and any number of surprises. The page is written in
Stet, whose pages are experimental, and it has been tried only in Chromium.

    stet run --watch    # serves it at http://127.0.0.1:8080
    stet test           # runs the tests, which need Node 22.15 or later, and Chromium
    stet test --scripts # also checks the built page with forced colors
    stet prove          # proves the claims
    stet release        # writes the site to site/dist

## How to play

The map has a column for each side of the cone, with each ring's layers running out from the skewer.
The pieces that touch a column's dashed line are its next cut.

**Click a side to turn it to the knife, and click it again to shave it.** Or press its letter. S
shaves, Z undoes, Backspace rewinds, R starts over, H gives a hint, M opens the menu and ? shows the
rules. The letter keys need a Latin layout.

## The rules

The brief gives three.

1. A cut takes exactly the pieces at the greatest radius in that column.
2. Only exposed pieces facing the grill cook.
3. An order is accepted only when its list of ingredients matches the cut and every piece is done.

Where it's silent, the page decides as follows.

- A move turns any other side to the knife, and may then shave it once. Turning doesn't cook the
  sides that only pass the grill on the way.
- A cone has five or seven sides, so two are opposite the knife, and both face the grill.
- A piece goes from raw to seared, done, crisp and burnt. Crisp still counts as done. One burnt
  piece ends the game, even if the last order is at the knife.
- The line is served from the front, and a ticket is matched from top to bottom. Any other cut is
  scrap, at no cost but the pieces.
- Par is the fewest moves possible. It earns three stars, up to two more moves earn two, and any
  other win earns one. Undo, hints and Rewind cost no stars.
- A hint goes at the next step, Undo, Start over or change of cone, and stays away until it's asked
  for again.
- The page says that a game is lost when a piece burns, or a cut that's needed has gone. It doesn't
  search unasked to say so sooner, since that gives away the puzzle. Wherever it or a hint says that
  there's no way to finish, it suggests Rewind.
- Picking the side at the knife, or pressing S, says why if it can't be shaved. That isn't help, and
  a hint or a Rewind stays. The reason goes when a hint would, or when help is asked for.
- The specials are dealt in the browser, and none may change. The day is the one on the player's own
  calendar. A special that's open at midnight can still be finished, and counts for its own day.
- The browser keeps the best score for each level and special, and the sound switch. With the sound
  on, every step that's played starts a sound. The menu shows the stars of each level's best, and of
  today's special once it's won.
- For 0.6 seconds after a winning shave, no click, tap, Enter or Space presses a button of the result
  card, and a click on it doesn't move the focus. A press that begins then never counts, however long
  it's held. The other keys work at once, and so does a card that Undo brings back.
- With forced colors, the menu's entry for the open cone is in the same colors as the others, and has
  a thick border.
- In a window that's wider than it's tall and at most 500 pixels high, as on a phone held sideways,
  the shop is left out, and the map stands beside the tickets, the commentary and the buttons.

**Rewind**

- From a game that can't be won, burnt or not, it goes back to the latest position that can be. From
  one that was won over par, or can only be, it goes back to the latest that can be won at par.
  Otherwise it moves nothing, and says "You're on course for par." A turn and its shave are separate
  steps.
- It's disabled before the first move and after a win at par, and its key then does nothing. The
  result card offers it after a win over par.
- It names the earliest step taken back, and then the best finish. It lights no side and plays no
  sound. Its words go when a hint would, and each replaces the other.
- While it searches, the page says so and stays playable. Whatever would take its words away calls it
  off, and nothing moves. It never guesses or gives up. It takes at least a fifth of a second, so
  that even a quick one can be called off.
- The rewound game is the one kept. One Undo takes back the latest Rewind that moved a game, won or
  not, on the same terms as Start over. If one follows the other, only the later can be taken back.

**The hat**

- A win at par without help earns a chef's hat. Stars and best scores take no account of help.
- A game is helped from the moment that a hint or Rewind is asked for, even if it's called off, and
  the page then shows "Helped" by the move count. Undo isn't help, and nor is the key of a button
  that's disabled.
- It stays helped through Undo, Start over, reloads and changes of cone, even with no move made.
  Starting afresh after a win clears that, but if Undo brings the win back, its help comes with it.
- A hint between Play again and its Undo stays too, so the game is helped from there on. The win
  came before that hint, so its card is as it was, with any hat. Play again clears this help as well.
- Help is kept with its game. So it doesn't mark the one on another tab's screen, and it goes with a
  game that can't be saved or read.
- Help is about the game on the screen. If another tab has left a later unfinished game on that cone,
  that one keeps its steps, and is marked as helped too.
- The result card shows the hat if this win earned it, and otherwise says what would have. The menu
  shows it for each level, and today's special, that has ever earned it. A surprise's isn't kept.
- Scores and games that were saved before there were hats still open. Such a score has no hat, and
  such a game counts as not helped.

**Keeping a game**

- Each level, today's special and the latest surprise keep their own unfinished game in the browser.
  Unfinished means not won, so a burnt game is kept too.
- A kept game comes back exactly as it stood, and Undo can take back each of its steps. Coming back
  plays no sound and acts out no step.
- A reload opens the cone that was open in that tab, and a new tab opens the one that was last
  opened or played in any. After a win, or on an earlier day's special with no move made, it opens
  the first level that hasn't been won, or else the day's special. An earlier day's special is kept
  only until another cone is opened.
- Opening a cone, by the menu or by Next cone, goes on with its kept game, and otherwise starts
  afresh. So picking the unfinished cone that's open only closes the menu, unless another tab has
  left a later unfinished game there, if only by asking for help. It then goes on with that game as a
  reload does, without any hint, Rewind or chance to undo a Start over.
- The menu marks a kept game that has moves, as in "5 moves in". While the latest surprise is
  unfinished, even with no move made, it also offers "Back to the surprise". Dealing a new surprise
  replaces that one. An open menu always says what it would if it were closed and opened again.
- One Undo takes back a Start over or Play again, whether or not the game was won, and further Undos
  go on back through that game. The chance ends at the next step, reload or change of cone. With no
  move made, Start over does nothing, so the chance stays, and so does a hint.
- A won game comes back with its cone, move count, served tickets and result card, with no sound and
  no step acted out. It's then a win like any other to Rewind, Play again, a reload and the menu. Its
  card shows at once and leaves the focus alone, so that Enter on Undo can't land on Next cone.
- Picking a won cone in the menu starts it afresh with nothing to undo, and Next cone and Surprise me
  can't be undone.
- Another tab never changes the game on this tab's screen. Tabs on different cones keep both games,
  and on the same cone the later change is the one kept: a step, an Undo, a Start over or a Rewind
  that moves the game. A reload isn't a change.
- A tab that's still on an earlier day's special or a replaced surprise keeps that game through its
  own reloads, until it opens another. Once another tab has dropped that cone's game, each tab on it
  comes back to its own, until one of them makes a later change. Help in one marks the others' too,
  unless some tab opens another cone before they're reloaded.
- If a kept game can't be read, or the rules couldn't have reached it, that cone starts afresh.
- With storage full, play goes on, and a game that can't be saved is kept until the page is left.
  What was saved of it before is dropped, so that an older position never comes back in its place.

Nine things must always hold.

1. A game that comes back is the one that the player left on that cone, and never one that the rules
   couldn't reach.
2. Keeping, restoring or dropping a game never changes a best score.
3. A hint shows only if it has been asked for since the position last changed.
4. Rewind lands only on a position from this very game, and it's the latest that can be won, or won
   at par, as promised.
5. A hat is earned only by a win at par in a game that wasn't helped, and is never lost.
6. Rewind, and undoing it, never change a best score.
7. Undo brings back only the game that the player just left on this cone, with the very steps taken.
8. Bringing back a won game never changes a best score.
9. A reload or a hint never puts an older game in place of a later unfinished one.

## What's proved

These hold for every cone and every step, with three gaps that they share.

- It's only tested that a search or a deal ever ends.
- It's only tested that each button and key applies the right rule, once, to the game on the screen,
  and that the page then shows and saves the answer correctly.
- What's said of the page itself, such as when it marks help, records a score or makes a sound, rests
  on Stet's experimental model of a page.

**The rules**

- A shave takes the outermost piece of just those rings that no other ring on the side sticks out
  past, from top to bottom. The rest of the cone stays as it was.
- A turn cooks the exposed pieces on the sides farthest from the knife by one stage, and changes no
  other piece.
- A cut is served exactly when it has the next order's ingredients, in order, and each piece is done
  or crisp. No game ever holds a served plate that's wrong, undercooked or burnt.
- A turn counts as one move and a shave as none. No shave comes before the first turn, and a move
  never has two. While the game is on, a turn to another side is never refused, and nor is its shave
  unless that side is bare.
- A game is won exactly when everyone is served and nothing is burnt. After a win or a burn, every
  step is refused, and a refused step changes nothing.

**What the player is told**

- The words for a side start with "burns" exactly when turning to it would end the game. The letters
  after that word are only tested.
- A plan from the search wins, and no sequence of steps wins in fewer moves. If the search says that
  there's no way to finish, there's none.
- A hint that's left showing when its search ends gives one of those two answers, and is true of the
  position that was searched. It's only tested that this is the position on the screen, that a hint
  never gives up, and that it goes when the position changes.
- A game that the commentary takes for lost can't be won. The reverse isn't so: a game can be past
  saving before the page says that it is.
- The par of a special or a surprise can be done, and can't be beaten. A level's par is written by
  hand, so the build runs the search on each of the twelve, and `stet prove` fails if one differs.
- A cut is judged acceptable before a shave exactly when the shave would serve it.

**Rewind and the hat**

- Rewind's search finds a position from the very game that it's given. If that game can't be won,
  it's the latest that can be, and otherwise the latest that can be won at par. The step that's named
  is the one that came next, and the finish that's promised can be done and can't be beaten.
- A Rewind asks to go back only to the position that its search found. It's only tested that the game
  then lands there, that a Rewind never gives up, and that it's called off if the game changes.
- Neither a Rewind nor Undo can record a score.
- Every hint and Rewind marks the game as helped before it searches. No step, Undo or Rewind clears
  the mark, and Start over clears it only after a win.
- Recording a game adds its cone's hat exactly when it's won at par, wasn't helped before its winning
  step and isn't a surprise. It adds no other hat and takes none away. Only playing a step can record
  a hat.

**Kept games**

- The game in play is always one that the rules reach from its cone's start, whatever was found in
  storage.
- What's saved of an unfinished game brings back that very game, with each of its steps and whether
  it was helped. A saved game starts afresh if it's won, is of another cone, or has a step that the
  rules refuse. Finding it in storage, and choosing the cone at a reload, are only tested.
- Marking a cone's unfinished saved game as helped leaves it every step, whatever game is on the
  screen. It's only tested that help saves that answer, that a reload changes no saved game, and that
  the latest of several tabs' copies is the one found.
- Undo takes back the latest Start over or Rewind, whether or not the game was won, and otherwise the
  last step. The chance to take back a Start over or Rewind ends at the next step, and a game that
  comes back from storage doesn't have it. Start over does nothing before the first move.
- Undoing a Start over or Rewind gives the very game that was left, on the same cone, with each of its
  steps and any hat that it earned. It's helped exactly if it was before, or a hint came in between.
  That a reload and the menu then count a win as won is only tested.
- Only playing a step can record a score or make a sound. Keeping or dropping a game never writes to
  the saved scores or hats.

**Scores and sound**

- A win earns three stars at par, two within two more moves, and one otherwise, so fewer moves never
  earn fewer stars.
- Recording a win keeps the fewest moves for that level or day, and changes no other's score. A
  surprise has none. The level to go on from is the first that has no score. It's only tested that
  every win is recorded, with its true move count and any hat, and that nothing else is.
- Every step that's played asks the speaker for a sound if the sound is on, and for none if it's off.

## What's only tested

- **That a day's special never changes.** Everyone gets the same cone, and a saved best belongs to it.
  Every day of 2027 is pinned, and one is compared with what the browser deals. A change to the
  dealer's draws, the estimate, or the search's order or budget can change the cones and keep every
  proof, so if those tests fail, put the change back. An upgrade of Stet can change them too, since
  it doesn't promise the order in which a Heap gives out ties.
- **That the search answers in time.** It settles every level, 60 dealt cones, 144 positions part of
  the way through the levels and 150 small games. Trying every sequence of steps confirms all of
  those pars, and the other answers to a limited depth. After 1,500 positions a hint says that it's
  still looking. A hint or Rewind sees at once that a cut would burn before it was done, as on level
  10 after B. Other dead ends on a big cone take longer, and more on a slow device. Within two moves
  of a level's start, the slowest hint is about 13 seconds, on level 11 after D. A Rewind may search
  several positions, and has taken 24 seconds there, after shaving D and then C.
- **Rewind, against a plain version.** On 240 games it lands where asking for a hint after each Undo
  would, and a made-up game of 5,000 steps takes it at most 15 searches.
- **The map.** Each level's opening layers, gauges, outlines and knife lines are read back from its
  pixels. So are the gauge of every stage, by its pips and its color, and the flames for each side
  of the first level and two of the last. The layout is compared with the buttons over it, on a
  phone held either way and on a desktop, and the gap between the dashed line and a gauge is read
  back at three widths.
- **That the right game is kept.** Three random runs of play, help, the menu and reloads, in two tabs,
  are compared with a plain model of the levels' games, scores and hats, and so is each thing that an
  idle tab can do under another's later game. A stale tab's reloads, hints and moves are tried after a
  new deal, midnight and full storage. Specials, surprises, damaged games and what was saved before
  there were hats have tests of their own.
- **That a stray press does nothing.** Each button of a level's fresh card is pressed too soon by mouse,
  finger, Enter and Space, briefly and held, with and without reduced motion.
- **That an open menu is up to date.** It's compared with a reopened one after a Rewind, another tab's
  move, win or deal, and midnight.
- **High contrast.** test/high_contrast.mjs has Chromium emulate forced colors in both schemes, and
  reads from its pixels that the text of the game, the card, the menu and the four steps in How to play
  has a contrast of 4.5 to 1, apart from disabled buttons, and that the open cone stands out.
- **That no hint shows unasked.** Two random runs say exactly when one shows, and every page test
  checks after each event that no hint is held for another position, or in a game that isn't helped.
- **All else that the page shows and does:** the tickets, the commentary, the hints' words, the
  buttons and keys, the menu and its marks, the saved scores and the change of day at midnight. Two
  runs of random keys are compared with a plain list of games. Whatever a side's button shows is also
  given to a screen reader, and nothing is wider than its room at five widths from 320 pixels up. On
  three phones held sideways, the tickets, map, commentary and buttons all fit without scrolling.

The picture of the shop has only a spot check, and was otherwise judged by eye, as were the
animations. The tests count the sounds that a fake speaker is asked for. They run the real
speaker's code too, but don't check what comes out of it, and nobody has listened to it.

## The code

| In site/src | What it has |
|-|-|
| rules/ | The pieces, the spit, the orders and the game, with their claims, and what a win is |
| solver/ | An A* search, its estimate, the cuts that are spoiled, and the dealer of new cones |
| solver/proofs/ | Why the estimate is never too high, a spoiled cut stays so, and the search's answers are true |
| menu/ | The levels, the customers, the stars, scores and hats, a try at a cone, how far to rewind it, and what's saved of it |
| draw/ | The map and the shop, on 2D canvases |
| views/ | The markup round the canvases, and its styles |
| session.stet, hints.stet | The game that's being played, and its hint or Rewind |
| shelf.stet | The kept games, in the browser's storage |

The page uses Stet's look, icons, dialog and shortcuts. It leaves out toasts, since its one line of
commentary has to stay in view, and tooltips, since each side already says what a turn would cook,
which also works on a phone. It leaves out extra/gestures too, as a side is a plain button and
nothing is dragged, and extra/undo, since a game is kept as its steps, which are all that Undo needs.
