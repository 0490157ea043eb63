# Shave the Spit

A puzzle about a kebab cone. The knife is straight, so it takes only what sticks out, and every turn
of the spit cooks the far side. Fill a line of exact orders in few moves, before anything burns.

There are twelve levels, a special for each day and any number of surprises. The page is written in
Stet, whose pages are experimental, and it has been tried only in Chromium.

    stet run --watch    # serves it at http://127.0.0.1:8080
    stet test           # runs the tests, which need Node 22.15 or later, and Chromium
    stet prove          # proves the claims
    stet release        # writes the site to site/dist

## How to play

The map has a column for each side of the cone, with each ring's layers running out from the skewer.
The pieces that touch a column's dashed line are its next cut.

**Click a side to turn it to the knife, and click it again to shave it.** Or press its letter. S
shaves, Z undoes, R starts over, H gives a hint, M opens the menu and ? shows the rules.

## The rules

The brief gives three.

1. A cut takes exactly the pieces at the greatest radius in that column.
2. Only exposed pieces facing the grill cook.
3. An order is accepted only when its list of ingredients matches the cut and every piece is done.

Where it's silent, the page decides as follows.

- A move turns any other side to the knife, and may then shave it once. Turning doesn't cook the
  sides that only pass the grill on the way.
- A cone has five or seven sides, so two are opposite the knife, and both face the grill.
- A piece goes from raw to seared, done, crisp and burnt. Crisp still counts as done. One burnt
  piece ends the game, even if the last order is at the knife.
- The line is served from the front, and a ticket is matched from top to bottom. Any other cut is
  scrap, at no cost but the pieces.
- Par is the fewest moves possible. It earns three stars, up to two more moves earn two, and any
  other win earns one. Undo and hints cost nothing.
- The browser keeps the best score for each level and special, and the sound switch. It doesn't keep
  a game in progress: a reload opens the first level that hasn't been won, or else the day's special.
  The day is the one on the player's own calendar.

## What's proved

These hold for every cone and every step, whenever the call returns.

- A shave takes the outermost piece of just those rings that no other ring on the side sticks out
  past, from top to bottom. The rest of the cone stays as it was.
- A turn cooks the exposed pieces on the sides farthest from the knife by one stage, and changes no
  other piece.
- A cut is served exactly when it has the next order's ingredients, in order, and each piece is done
  or crisp. No game ever holds a served plate that's wrong, undercooked or burnt.
- A turn counts as one move and a shave as none, and a move never has two shaves. While the game is
  on, a turn to another side is never refused, and nor is its shave unless that side is bare.
- A game is won exactly when everyone is served and nothing is burnt. After a win or a burn, every
  step is refused, and a refused step changes nothing.
- Fewer moves never earn fewer stars. Recording a score never loses or worsens one that's in the
  table. Choosing its entry and saving the table are only tested.

That a plan from the search really wins is checked on every call, by playing it through the rules.

## What's only tested

- That the search finds the *shortest* plan, and is right when it says that there's none. It's
  compared with trying every sequence of steps, to a depth of four or five moves, on 150 small games.
  Each level's par, and that of 60 dealt cones, is checked against the search. A hint gives up after
  1,500 positions, and then says only that it can't see a way.
- All that the page shows and does: the tickets, the commentary, the buttons and keys, Undo, hints,
  the menu and the saved scores. The map's layers, gauges and knife line are read back from its
  pixels, on the first level.

The picture of the shop has only a spot check, and was otherwise judged by eye. The tests run the
code for the sounds, but nobody has listened to them.

## The code

| In site/src | What it has |
|-|-|
| rules/ | The pieces, the spit, the orders and the game, with their claims |
| solver/ | An A* search, its estimate, and the dealer of new cones |
| menu/ | The levels, the customers, the stars and the scores |
| draw/ | The map and the shop, on 2D canvases |
| views/ | The markup round the canvases, and its styles |
| session.stet, hints.stet | The game that's being played, and its hint |

The page uses Stet's look, icons, dialog, shortcuts and undo. It leaves out toasts, since its one
line of commentary has to stay in view, and tooltips, since each side already says what a turn would
cook, which also works on a phone. It leaves out extra/gestures too, as a side is a plain button and
nothing is dragged.
