.controls { display: flex; flex-wrap: wrap; gap: 8px 16px; justify-content: space-between; align-items: center }

/* There's room for two lines, so the map doesn't jump when the words change. */
p { display: grid; flex: 1 1 20rem; align-items: center; min-height: 2.7em; font-size: 1rem; line-height: 1.35 }
.ready { color: var(--fresh) }
.advice { color: var(--amber) }
.lost { color: var(--alarm) }

.buttons { display: flex; flex: none; gap: 6px }

.key {
  display: flex;
  flex-wrap: wrap;
  gap: 4px 18px;
  margin: -4px 0 0;
  padding: 0;
  color: #cdbbaa;
  font-size: 0.85rem;
  list-style: none;
}

.key li { display: flex; gap: 5px; align-items: center; margin: 0 }

@media (max-width: 700px), (max-height: 500px) and (orientation: landscape) {
  .controls { flex-flow: column; align-items: stretch; gap: 4px }
  p { flex: none; font-size: 0.88rem }
  .buttons { gap: 4px }
  button { flex: auto; gap: 4px; padding-inline: 4px; font-size: min(0.85rem, 3.8vw) }
  .key { justify-content: space-between; gap: 4px; margin: 0; font-size: 0.75rem }
}

@media (max-height: 500px) and (orientation: landscape) {
  .controls { grid-area: controls; justify-content: end }
  p { font-size: 0.82rem; line-height: 1.25 }
  button { font-size: min(0.85rem, 1.6vw) }
  .key { grid-area: key }
}
