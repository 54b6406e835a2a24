@import "stet/look";

@palette { color: #5b4fb0; gray: warm }

:root {
  --font-heading: "Iowan Old Style", "Palatino Linotype", Palatino, Georgia, "Liberation Serif", serif;
  --radius: 10px;
  --night: #15162e;
  --lamplight: #ffd98a;
}

body { background: var(--night) }
