.shop { position: relative; min-height: 140px; overflow: hidden; border-radius: 14px; background: #12262a }
canvas { position: absolute; width: 100%; height: 100% }

@media (701px <= width <= 960px) {
  .shop { min-height: 260px }
}

@media (max-height: 500px) and (orientation: landscape) {
  .shop { display: none }
}
