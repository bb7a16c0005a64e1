@import "stet/look";

@palette { color: #e0ac45; gray: warm }

:root {
  --font-heading: "Iowan Old Style", "Palatino Linotype", Palatino, Georgia, "Liberation Serif", serif;
  --font-size: 15px;
}

.workshop {
  display: grid;
  grid-template: auto minmax(0, 1fr) / minmax(0, 1fr);
  gap: 0.75rem 1.25rem;
  height: 100dvh;
  padding: 0.75rem 1.25rem;
}

h1 { margin: 0; font-size: 1.7rem; font-weight: 500; color: #f3e7cd }

main { display: grid }

.stage { position: relative }
.stage canvas { position: absolute; inset: 0; width: 100%; height: 100% }
