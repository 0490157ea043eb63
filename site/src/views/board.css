.board {
  position: relative;
  display: grid;
  grid-auto-flow: column;
  grid-auto-columns: minmax(0, 1fr);
  height: 100%;
  min-height: 310px;
}

canvas { position: absolute; width: 100%; height: 100% }

.column {
  position: relative;
  display: flex;
  flex-direction: column;
  justify-content: space-between;
  align-items: stretch;
  height: auto;
  padding: 8px 9% 9px;
  border-radius: 12px;
  background: none;
  opacity: 1;
  cursor: pointer;
  touch-action: manipulation;
  user-select: none;
}

/* An amber ring would look like a hint, which Backspace would put on the side that was a mistake. */
.column:focus-visible { outline: 2px dotted #fffaee }

.column[aria-disabled="true"] { cursor: default }

.head { display: flex; justify-content: space-between; align-items: center; height: 26px }
.head b { font: 700 1.25rem var(--font-heading) }

.place { display: flex; gap: 3px; align-items: center; font-size: 0.78rem }
.knife { color: #dbe9f4 }
.grill { color: var(--ember) }

.foot {
  display: grid;
  place-content: center;
  height: 40px;
  border-radius: 8px;
  background: rgb(18 12 9 / 0.85);
  line-height: 1.15;
  text-align: center;
  transition: background 0.15s;
}

.foot small { color: #cdbbaa; font-size: 0.74rem }
.foot.risky small { color: var(--alarm); font-weight: 700 }
.foot.shave { background: #dbe9f4; color: #14191e }

.suggested { box-shadow: inset 0 0 0 3px var(--amber), 0 0 18px rgb(255 192 77 / 0.45) }

@media (hover: hover) {
  .column:hover .foot { background: #54402f }
  .column:hover .foot.shave { background: white }
}

@media (max-width: 700px), (max-height: 500px) and (orientation: landscape) {
  .board { min-height: 290px }
  .column { padding-inline: 2px }
  .head { justify-content: center; gap: 2px }
  .place span { display: none }
  .foot b { font-size: min(0.8rem, 3.6vw) }
  .foot small { font-size: 0.6rem; letter-spacing: -0.03em; white-space: normal; text-wrap: balance }
}

@media (max-height: 500px) and (orientation: landscape) {
  .board { min-height: 240px }
}
