.page {
  display: grid;
  grid-template-rows: auto 1fr;
  gap: 12px;
  max-width: 1440px;
  min-height: min(100dvh, 980px);
  margin-inline: auto;
  padding: 12px 20px 16px;
  background: none;
}

header { display: flex; gap: 4px; align-items: center }
h1 { margin-inline-end: auto; color: var(--amber); font: italic 700 1.6rem var(--font-heading) }

main { display: grid; grid-template-columns: minmax(0, 1fr) minmax(0, 2fr); gap: 20px }

.play { display: flex; flex-direction: column; gap: 12px }
.stage { position: relative; display: grid; flex: 1 }

.heading { display: flex; gap: 20px; justify-content: space-between }
h2 { font-size: 1.35rem }
hgroup p { margin-top: 2px; color: #cdbbaa; font-size: 0.92rem; line-height: 1.35 }

/* "Helped" hangs under the count, so the map doesn't jump when it appears. */
.tally { position: relative; align-self: start; padding-bottom: 8px }
.helped { position: absolute; bottom: -6px; color: var(--amber); font-size: 0.8rem; line-height: 1 }

.score { display: flex; gap: 18px; margin: 0; text-align: center }
dt { color: #cdbbaa; font-size: 0.7rem; letter-spacing: 0.08em; text-transform: uppercase }
dd { margin: 0; font: 700 1.8rem/1.1 var(--font-heading); font-variant-numeric: lining-nums }

@media (max-width: 960px) {
  main { grid-template: auto 1fr / minmax(0, 1fr); gap: 8px }
}

@media (max-width: 700px), (max-height: 500px) and (orientation: landscape) {
  .page { gap: 8px; padding: 8px }
  .play { gap: 8px }
  .heading, .score { gap: 10px }
  h1 { font-size: 1.25rem }
  h2 { font-size: 1.1rem }
  hgroup p { font-size: 0.8rem }
}

/* On a phone held sideways, the map stands beside everything else, and the shop is left out. */
@media (max-height: 500px) and (orientation: landscape) {
  .page { gap: 4px; padding-block: 4px 6px }
  main { grid-template: 1fr / minmax(0, 1fr) }

  .play {
    display: grid;
    grid-template:
      "heading stage" auto
      "rail stage" auto
      "controls stage" 1fr
      "controls key" auto / minmax(0, 3fr) minmax(0, 4fr);
    gap: 4px 10px;
  }

  .heading { grid-area: heading }
  .tally { margin-bottom: 4px }
  .stage { grid-area: stage }
  hgroup p { font-size: 0.72rem; line-height: 1.25 }
}
