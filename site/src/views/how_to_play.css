.help { width: 40rem; max-width: calc(100vw - 16px); font-size: 0.95rem }

header { display: flex; justify-content: space-between; align-items: center }
h2 { color: var(--amber); font: italic 700 1.6rem var(--font-heading) }

ol { display: grid; gap: 8px; margin: 12px 0; padding-inline-start: 1.3em }
li { margin: 0 }
ol ~ p { margin-bottom: 12px }
li::marker, b { color: var(--amber) }

.stages { display: flex; flex-wrap: wrap; gap: 8px; justify-content: space-evenly; margin-block: 10px 4px }
figure { display: grid; gap: 2px; justify-items: center; margin: 0 }
figure div { display: flex; gap: 2px; font-size: 1.7rem }
figcaption { margin: 0; color: #cdbbaa }

.keys { display: grid; grid-template-columns: repeat(3, 1fr); gap: 0 24px; margin: 4px 0 0 }

@media (max-width: 700px) {
  .stages { gap: 4px; font-size: 0.85rem }
  figure div { font-size: 1.25rem }
}
