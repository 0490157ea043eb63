.veil {
  position: absolute;
  inset: 0;
  display: grid;
  place-items: center;
  background: rgb(23 17 14 / 0.7);
}

.result {
  display: grid;
  gap: 8px;
  justify-items: center;
  padding: 24px 36px;
  border: 1px solid #6b5234;
  border-radius: 16px;
  background: #2b201a;
  box-shadow: 0 16px 48px rgb(0 0 0 / 0.6);
}

.rating { display: flex; gap: 0.3em; font-size: 2.8rem }
h3 { font: 700 1.7rem var(--font-heading) }
p { color: #cdbbaa; text-align: center }
.row { justify-content: center; margin-top: 8px }

@media (max-width: 700px), (max-height: 500px) and (orientation: landscape) {
  .result { gap: 4px; margin-inline: 8px; padding: 14px 12px }
}

/* A fresh win's card holds back for a moment, so that the last cut can be seen to fall. Keep this
   delay shorter than `settling_time` in stray_presses.stet, after which the buttons can be pressed. */
@media (prefers-reduced-motion: no-preference) {
  .fresh { animation: appear 0.35s 0.5s backwards }
  .fresh .rating { animation: swell 0.5s 0.6s backwards cubic-bezier(0.3, 1.8, 0.6, 1) }
}

@keyframes appear { from { opacity: 0 } }
@keyframes swell { from { scale: 0.2 } }
