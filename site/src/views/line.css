ol { margin: 0; padding: 0; list-style: none }

.rail {
  display: flex;
  gap: 10px;
  align-items: start;
  padding: 6px 12px 0;
  background: linear-gradient(#aeb6bd, #59616a) top / 100% 9px no-repeat;
  border-radius: 5px;
}

.ticket {
  position: relative;
  flex: 0 1 132px;
  min-width: 0;
  margin: 0;
  padding: 4px 10px 13px;
  border-top: 5px solid;
  background: #cfc2ac;
  color: #2b1d13;
  font-size: 0.9rem;
  transform-origin: top;
  transition: background 0.3s, opacity 0.3s, rotate 0.3s;

  /* The bottom edge is torn off in a zigzag. */
  mask: conic-gradient(from -45deg at bottom, #0000, #000 1deg 89deg, #0000 90deg) 50% / 10px 100%;
}

.ticket[aria-current="true"] { background: #fffaee }
.ticket.served { opacity: 0.5; rotate: -2deg }
.still .ticket { transition: none }

h3 { display: flex; justify-content: space-between; align-items: baseline; font-size: 1em; line-height: 1.6 }
small { color: #a33d08; font-size: 0.72em; letter-spacing: 0.06em; text-transform: uppercase }

.ticket li { display: flex; gap: 6px; align-items: center; margin: 0; line-height: 1.35 }

.stamp {
  position: absolute;
  top: 45%;
  left: 50%;
  padding: 0 0.35em;
  border: 2px solid;
  border-radius: 4px;
  background: #e9f5e0;
  color: #14591f;
  font-weight: 800;
  text-transform: uppercase;
  translate: -50% -30%;
  rotate: -14deg;
}

@media (prefers-reduced-motion: no-preference) {
  .stamp.fresh { animation: stamp 0.3s ease-in }
}

@keyframes stamp { from { opacity: 0; scale: 2.2 } }

@media (max-width: 700px), (max-height: 500px) and (orientation: landscape) {
  .rail { gap: 4px; padding-inline: 4px }
  .ticket { flex-basis: 96px; padding-inline: min(5px, 1vw); font-size: min(0.74rem, 3.2vw) }
  .ticket li { gap: 3px }

  /* Where "next" has no room beside the name, it wraps out of sight. */
  h3 { flex-wrap: wrap; column-gap: 2px; height: 1.6em; overflow: hidden }
}

@media (max-height: 500px) and (orientation: landscape) {
  .rail { grid-area: rail }
  .ticket { padding-inline: min(5px, 0.45vw); font-size: min(0.74rem, 1.4vw) }
}
