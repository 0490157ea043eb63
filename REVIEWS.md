# Reviews

## 2027-01-09, at 76c3a9f

One small bug was found. In the steps below, a letter turns to that side, and a slash shaves.

### What was tried

The built page was played in Chromium, with real keys, clicks and taps.

- Random steps, Undo, Start over, hints, Rewind and reloads on all twelve levels, a special and three
  surprises, against a separate model of the rules. All 1,250 checks agreed, including 14 wins that
  Undo brought back, and 37 games that followed the hints won in the moves that were promised.
- Double clicks and taps on the card, the menu and the sides, a step just before and just after a
  Rewind lands, and keys after a dialog closes or the focused button is disabled.
- Two tabs on one cone, storage that's full, blocked or cut short, and a special across midnight.
- Five phone sizes, 150 deals (the slowest took 1.5 seconds), and the cost of a Rewind from 2,400
  random games on levels 7 to 12.

### Bugs

**1. A menu that's open when a Rewind lands goes on showing the game from before it.**

- Input: on level 11, turn to D, press Backspace, and open the menu while the chef is looking back.
  Wait for the Rewind, which takes about 13 seconds.
- Right answer: level 11 loses its mark. README.md says that the rewound game is the one kept, and
  that the menu marks a kept game that has moves. An open menu does follow another tab's games.
- What it did: the page behind the menu says 0 moves, and the menu still says "1 move in".
- It's the same after a win, if the menu is opened before the Rewind lands. On level 1, `C/ B E/`,
  Rewind and Menu leave a game that's 1 move in with no mark. On a surprise that was won over par,
  the menu doesn't offer "Back to the surprise", though that's now unfinished.
- Nothing is lost, and the menu is right once it's closed and opened again.

### For the owner to decide

Each of these was seen. README.md allows them, but they could hurt a player.

1. **One Enter too many can throw away an unfinished surprise.** Leave a surprise 2 moves in, and win
   today's special with Enter on the last side. Press Enter again 0.2 seconds later. The card can't
   be seen yet, but "Surprise me" has the focus, so it deals a new surprise over the kept one, with
   no warning and no Undo. On a level, that Enter presses Next cone, and the solution is gone.
2. **A hint in an idle tab wipes another tab's game.** Open level 3 in two tabs, play `B C D` in the
   second, and close it. The first tab's menu says "3 moves in", but picking level 3 only closes the
   menu, at 0 moves. A hint there then replaces the three moves for good.
3. **A hat can be earned with help, without first winning the helped game.** On level 1, win by
   `C/ B E/`, Rewind, and ask for a hint, which says "Turn to E". Undo, Play again and `C/ E/` then
   give "No help, so you earn a chef's hat." A hint after Play again is shaken off in the same way,
   and so is one that's asked for in another tab.
4. **A Rewind can take nearly twice the 13 seconds that README.md gave as the worst.** On level 11
   after `D/ C/`, it took 16 and 24 seconds in two tries, where a hint took 2. The random games that
   needed the most searching began with those moves.

## 2027-01-09, a second review, at 40887c8

Two small bugs were found, one of which loses moves. This review looked where the first didn't, and
didn't try its findings again. The code hasn't changed since then.

### What was tried

The released site was played in Chromium, with real keys and clicks.

- Three tabs, the Back button after a win in another tab, a hidden tab, a restart of the browser, and
  damaged scores followed by a win.
- Upgrades from real builds of 9422d08 and 9321d4d, with a tab of the old page still winning levels
  beside the new one. No score, hat or kept game was lost.
- The special in six time zones, on a leap day and in 2038, and travel back a day and forward again.
- Caps Lock, a Russian keyboard, a held Enter, keys after tabbing or clicking in a dialog, and what a
  screen reader is given. The real sound's level was measured: steps make one, and Undo, Start over
  and a muted page don't.
- High contrast, reduced motion, and 25 window sizes at three font sizes. Large fonts and very small
  windows crowd or clip a few words, and no size crashed the page.
- The cost of a hint, counted outside the browser, from all 81,377 positions within four moves of a
  level's start, and within two moves on the next 100 specials. Every search ended, and none was
  longer than the one that README.md names, on level 11 after D.

### Bugs

**1. A stale tab's reload can put an older game over a later one, on a replaced surprise or an earlier
day's special.** It takes three tabs.

- Input: in tab 1, deal a surprise and turn to B. Open tab 2, which shows that game, and play `C D`,
  for 3 moves. In tab 3, deal a new surprise. Reload tab 1, and then tab 2.
- Right answer: tab 2 is still at 3 moves. README.md says that on the same cone the later change is
  the one kept, and that a tab on a replaced surprise keeps that game through its own reloads. No step
  was played after tab 2's. It does come back at 3 moves if tab 1 isn't reloaded first.
- What it did: tab 2 came back at 1 move, with B at the knife. Its two moves were gone, with no warning.
- It's the same on a special, if midnight passes after tab 2's moves and tab 3 then opens another cone.

**2. In dark high contrast, the menu's name for the open cone can hardly be read.**

- Input: turn on forced colors with a dark scheme, as Windows' contrast themes do, and open the menu on
  level 1. This was seen with Chromium's emulation of that setting.
- Right answer: "1. First cut" is as easy to read as the other names, which are white on black. The
  setting is for people who need more contrast.
- What it did: the name is black on dark brown (#000000 on #2b201a), a contrast of about 1.3 to 1. The
  light scheme is fine.

### For the owner to decide

Each of these was seen. README.md allows them or is silent, but they could hurt a player.

1. **With reduced motion, a double click on the winning shave presses the card's button.** The card is
   then under the pointer at once. In a window of 390 by 800 on 2027-01-10, leave a surprise 2 moves
   in, and play the special's `E/ B/ C/ A E/ C/ D`. Click D twice, 0.15 seconds apart, where "Surprise
   me" will be. A new surprise replaces the kept one, with no Undo. On level 3, after `B/ D E B`, the
   second click pressed Play again. Without reduced motion, that click left the win alone.
2. **A special that's open at midnight is easily lost for good.** Be 2 moves into it as the day
   changes. Start over and a reload then open level 1, and nothing leads back to that cone. Picking
   "Today's special" in the menu drops it too. Neither gives a warning.
3. **A search nearly stops while its tab is hidden.** On level 11 after D, a hint took 11 seconds in
   view. After 90 seconds behind another tab, it still needed 8 more. That's the very wait in which a
   player would look elsewhere.
4. **The letter keys need a Latin layout.** With a Russian one, the key marked C doesn't turn to C, and
   the page doesn't say why.
5. **In high contrast, a hint lights no side.** Its words still name the side.
