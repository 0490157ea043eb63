@import "stet/look";

@palette { color: #f5a524; gray: warm }

:root {
  --font-heading: "Iowan Old Style", Georgia, "Liberation Serif", serif;
  --radius: 10px;
  --night: #17110e;
  --amber: #ffc04d;
  --ember: #ff9147;
  --alarm: #ff7a6b;
  --fresh: #7fe08a;
}

html, body { background: var(--night) }
h1, h2, h3, p { margin: 0 }
