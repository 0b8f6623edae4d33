@import "stet/look";

@palette { color: #f0a92e; gray: cool }

/* Each thing has one color wherever it's drawn. */
:root {
  --font-heading: "Iowan Old Style", Charter, "Palatino Linotype", Georgia, serif;
  --page-width: 86rem;
  --gutter: max(clamp(0.75rem, 3vw, 2rem), (100% - var(--page-width)) / 2);
  --charge: light-dark(#0f7b72, #4fd1c0);
  --gauge: light-dark(#8a55c9, #c3a2f5);
  --replay: light-dark(#c2560c, #ff9d57);
  --into: light-dark(#dd9412, #ffc24b);
  --out: light-dark(#3d6bb3, #7ba7ee);
  --blackout: light-dark(#cf2f3c, #ff6b70);
  --hatch: repeating-linear-gradient(135deg, #8b8f9a66 0 1px, transparent 1px 6px);
}

:root,
.dark {
  --background: light-dark(#fff, #151b29);
  --card: var(--background);
  --popover: light-dark(#fff, #1b2334);
  --muted: light-dark(#f7f4ee, #1d2536);
  --secondary: light-dark(#f1ede4, #263047);
  --selected: light-dark(#fdf1d8, #342f28);
}

.page {
  min-height: 100dvh;
  background: light-dark(#f6f2ea, #0d111a);
}

.night {
  padding: 0 var(--gutter) 0.8rem;
  background: linear-gradient(#0c1222, #1a2640);
  color: #f3ecdc;
  --muted-foreground: #a9b3c9;
}

main {
  display: grid;
  gap: 1rem;
  padding: 1rem var(--gutter) 3rem;
}

@media (width >= 62rem) {
  main { grid-template-columns: minmax(0, 1fr) 21.5rem }
}

.panel {
  min-width: 0;
  padding: 0.9rem clamp(0.6rem, 2vw, 1.1rem);
  border: 1px solid var(--border);
  border-radius: 12px;
  background: var(--card);
}

.panel h2 {
  margin-block: 0;
  font-size: 1.15rem;
  font-weight: 600;
}

/* A sample of a color, as in a legend. */
.key {
  display: inline-block;
  width: 0.7rem;
  height: 0.7rem;
  margin-inline-end: 0.35rem;
  border-radius: 2px;
  vertical-align: -0.05rem;
}

.key.charge, .key.gauge, .key.replay { height: 3px; vertical-align: 0.2rem }
.key.charge { background: var(--charge) }
.key.gauge { background: var(--gauge) }
.key.replay { background: linear-gradient(90deg, var(--replay) 40%, transparent 0 60%, var(--replay) 0) }
.key.full { border-radius: 50%; background: var(--into) }
.key.spike { border: 1.5px solid var(--foreground); border-radius: 50% }
.key.doubt { border: 1px solid #8b8f9a; background: var(--hatch) }
.key.outage { background: var(--blackout) }
.key.into { background: var(--into) }
.key.out { background: var(--out) }
