@import "stet/look";

@palette { color: #d6ad5c; gray: warm }

:root {
  --brass: #e2bd70;
  --font-sans: "Iowan Old Style", Palatino, "Palatino Linotype", Georgia, serif;
  --font-heading: var(--font-sans);
  --font-size: 1.0625rem;
  --radius: 6px;
}

body { background: #17120f }

main {
  min-height: 100dvh;
  overflow: clip;
  background: radial-gradient(ellipse 70vw 75vh at 36% 40vh, #3d2c20, transparent);
}

.bench {
  display: grid;
  grid-template: "work title" auto "work panel" 1fr / minmax(0, max(100svh - 2rem, 22rem)) 23rem;
  gap: 1.1rem 2rem;
  justify-content: center;
  max-width: 86rem;
  margin: auto;
  padding: 1rem 1.5rem;
}

.bench > header { grid-area: title; padding-top: clamp(0rem, 30vh - 13rem, 5rem) }
.work { position: relative; grid-area: work; align-self: start; aspect-ratio: 1 }
.waiting { display: grid; place-items: center; color: var(--muted-foreground); font-style: italic }
.panel { position: relative; grid-area: panel; display: flex; flex-direction: column; gap: 1rem }

.masthead { display: flex; align-items: center }

dialog > header { display: flex; flex-direction: row; align-items: center; gap: 1rem }
dialog > header h2 { margin: 0 auto 0 0 }
dialog > header p { margin: 0 }

h1 {
  margin: 0 auto 0 0;
  color: var(--brass);
  font-size: 0.8rem;
  letter-spacing: 0.14em;
  text-transform: uppercase;
}

h2 { margin: 0.4rem 0 0.2rem; font-size: 1.9rem; font-weight: 400; line-height: 1.15; overflow-wrap: anywhere }
.blazon { margin: 0; min-height: 1lh; color: var(--muted-foreground); font-style: italic }

.figures {
  display: grid;
  grid-auto-columns: 1fr;
  grid-auto-flow: column;
  grid-template-columns: none;
  gap: 0;
  margin: 0;
  padding-block: 0.6rem;
  border-block: 1px solid var(--border);
  text-align: center;
}

.figures > div { display: block; position: relative; grid-column: auto }
.figures dt { color: var(--muted-foreground); font-size: 0.85rem }
.figures dd { margin: 0; font-size: 1.35rem; font-variant-numeric: lining-nums tabular-nums; line-height: 1.2 }

.figures [data-sign]::before {
  content: attr(data-sign);
  position: absolute;
  inset: auto auto 0 0;
  translate: -50%;
  color: var(--muted-foreground);
}

.panel .next-step { min-height: 3rem; font-size: 1.15rem }

.replay { position: relative }
#tick { position: absolute; inset: 0 0 auto auto; font-size: 0.9rem; font-variant-numeric: lining-nums tabular-nums }
.warming { display: flex; align-items: center; gap: 0.75rem; margin-top: 0.4rem }
.warming button { flex: none }
#warmed { font-size: 0.9rem; font-variant-numeric: lining-nums; line-height: 1.1 }

.message:empty { margin-top: -1rem }

.coach {
  display: grid;
  align-items: center;
  min-height: 2lh;
  padding-left: 0.75rem;
  border-left: 2px solid var(--brass);
  color: var(--brass);
  font-size: 0.95rem;
}

@media (max-width: 52rem) {
  .bench {
    grid-template: "title" "work" "panel" / minmax(0, min(40rem, 92svh));
    gap: 0.25rem;
    padding: 1rem;
  }

  .bench > header { padding-top: 0 }
  .work { margin-inline: -1rem }
  h2 { font-size: 1.5rem }
}
