@import "stet/look";

@palette { color: #f0a92e; gray: warm }

/* Each thing has one color wherever it's drawn. */
:root {
  --font-heading: "Iowan Old Style", Charter, "Palatino Linotype", Georgia, serif;
  --page-width: 86rem;
  --gutter: max(clamp(0.75rem, 3vw, 2rem), (100% - var(--page-width)) / 2);
  --charge: light-dark(#0f7b72, #4fd1c0);
  --gauge: light-dark(#8a55c9, #c3a2f5);
  --into: light-dark(#dd9412, #ffc24b);
  --out: light-dark(#3d6bb3, #7ba7ee);
  --blackout: light-dark(#cf2f3c, #ff6b70);
  --hatch: repeating-linear-gradient(135deg, #8b8f9a66 0 1px, transparent 1px 6px);
}

body {
  background: light-dark(#f6f2ea, #11141b);
}

.night {
  padding: 0 var(--gutter) 1.25rem;
  background: linear-gradient(#0c1222, #1a2640);
  color: #f3ecdc;
  --muted-foreground: #a9b3c9;
}

.bar {
  display: flex;
  flex-wrap: wrap;
  align-items: center;
  gap: 0.5rem;
  padding-block: 0.75rem;
}

.wordmark {
  display: flex;
  align-items: center;
  gap: 0.6rem;
  margin-inline-end: auto;
  font: 600 1.1rem var(--font-heading);
}

.wordmark img {
  width: 2rem;
}
