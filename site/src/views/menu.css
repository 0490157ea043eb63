.menu { width: 46rem; max-width: calc(100vw - 16px) }

header { display: flex; justify-content: space-between; align-items: center }
h2 { color: var(--amber); font: italic 700 1.6rem var(--font-heading) }

.levels, .specials { display: grid; gap: 8px }
.levels { grid-template-columns: repeat(auto-fill, minmax(min(12rem, 40%), 1fr)) }
.specials { grid-template-columns: 1fr 1fr }

.dish {
  display: grid;
  gap: 3px;
  align-content: start;
  justify-content: start;
  justify-items: start;
  padding: 10px 12px;
  border: 1px solid #4a3a2d;
  border-radius: 10px;
  background: #2b201a;
  text-align: start;
  white-space: normal;
}

.specials .dish { background: #16302f; border-color: #2b5653 }
.back { grid-column: 1 / -1 }
.dish:hover { filter: brightness(1.3) }
.dish.dish[aria-current="true"] { border-color: var(--amber) }
.rating { display: flex; gap: 8px }
small { color: #cdbbaa }
.progress { color: var(--amber); font-size: 0.85rem }

/* The look keeps forced colors off a current button, which leaves the system's ink on our brown. */
@media (forced-colors: active) {
  .dish.dish[aria-current="true"] {
    forced-color-adjust: auto;
    padding: 7px 9px;
    border: 4px solid Highlight;
    color: ButtonText;
  }
}
