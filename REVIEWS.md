# Reviews

## 2027-01-09, at 76c3a9f

One small bug was found. In the steps below, a letter turns to that side, and a slash shaves.

### What was tried

The built page was played in Chromium, with real keys, clicks and taps.

- Random steps, Undo, Start over, hints, Rewind and reloads on all twelve levels, a special and three
  surprises, against a separate model of the rules. All 1,250 checks agreed, including 14 wins that
  Undo brought back, and 37 games that followed the hints won in the moves that were promised.
- Double clicks and taps on the card, the menu and the sides, a step just before and just after a
  Rewind lands, and keys after a dialog closes or the focused button is disabled.
- Two tabs on one cone, storage that's full, blocked or cut short, and a special across midnight.
- Five phone sizes, 150 deals (the slowest took 1.5 seconds), and the cost of a Rewind from 2,400
  random games on levels 7 to 12.

### Bugs

**1. A menu that's open when a Rewind lands goes on showing the game from before it.**

- Input: on level 11, turn to D, press Backspace, and open the menu while the chef is looking back.
  Wait for the Rewind, which takes about 13 seconds.
- Right answer: level 11 loses its mark. README.md says that the rewound game is the one kept, and
  that the menu marks a kept game that has moves. An open menu does follow another tab's games.
- What it did: the page behind the menu says 0 moves, and the menu still says "1 move in".
- It's the same after a win, if the menu is opened before the Rewind lands. On level 1, `C/ B E/`,
  Rewind and Menu leave a game that's 1 move in with no mark. On a surprise that was won over par,
  the menu doesn't offer "Back to the surprise", though that's now unfinished.
- Nothing is lost, and the menu is right once it's closed and opened again.

### For the owner to decide

Each of these was seen. README.md allows them, but they could hurt a player.

1. **One Enter too many can throw away an unfinished surprise.** Leave a surprise 2 moves in, and win
   today's special with Enter on the last side. Press Enter again 0.2 seconds later. The card can't
   be seen yet, but "Surprise me" has the focus, so it deals a new surprise over the kept one, with
   no warning and no Undo. On a level, that Enter presses Next cone, and the solution is gone.
2. **A hint in an idle tab wipes another tab's game.** Open level 3 in two tabs, play `B C D` in the
   second, and close it. The first tab's menu says "3 moves in", but picking level 3 only closes the
   menu, at 0 moves. A hint there then replaces the three moves for good.
3. **A hat can be earned with help, without first winning the helped game.** On level 1, win by
   `C/ B E/`, Rewind, and ask for a hint, which says "Turn to E". Undo, Play again and `C/ E/` then
   give "No help, so you earn a chef's hat." A hint after Play again is shaken off in the same way,
   and so is one that's asked for in another tab.
4. **A Rewind can take nearly twice the 13 seconds that README.md gave as the worst.** On level 11
   after `D/ C/`, it took 16 and 24 seconds in two tries, where a hint took 2. The random games that
   needed the most searching began with those moves.
