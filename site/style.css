@import "stet/look";

@palette { color: #f0b45a; gray: cool }

:root {
  --radius: 9px;
  --font-heading: "Iowan Old Style", Palatino, Georgia, serif;
  background: #08191e;
}

body { background: radial-gradient(120rem 50rem at 30% -10rem, #133840, #08191e) no-repeat; }

.page {
  --background: #08191e;
  --card: #10292f;
  --popover: #10292f;
  --secondary: #214249;
  --accent: #2c555d;
  --muted: #18363c;
  --border: #ffffff1c;
  --muted-foreground: #9fb9b8;
  display: grid;
  gap: 12px;

  /* The tank is as wide as it can be while the timeline still fits under it. */
  max-width: clamp(1180px, (100vh - 400px) * 1.765 + 596px, 1800px);
  margin: 0 auto;
  padding: 12px 18px 40px;
}

main {
  display: grid;
  grid-template-columns: minmax(0, 1fr) 350px;
  grid-template-rows: auto 1fr;
  align-items: start;
  gap: 10px 16px;
}

.tank-side { position: relative; display: grid; gap: 10px; }
.planning { display: flex; flex-wrap: wrap; gap: 8px; }
.notes-side { display: grid; grid-row: span 2; gap: 8px; }

.panel { border: 1px solid var(--border); border-radius: 12px; background: var(--card); }

section h2 {
  margin: 0;
  color: var(--muted-foreground);
  font: 600 0.7rem var(--font-sans);
  letter-spacing: 0.07em;
  text-transform: uppercase;
}

.star { color: #ffffff55; }
.star.won { color: #ffd166; fill: #ffd166; }

.morph-blue { --morph: #74b2ff; }
.morph-red { --morph: #ff8478; }
.morph-amber { --morph: #ffae57; }
.morph-ivory { --morph: #ece2c8; }
.morph-violet { --morph: #cb9cf0; }
.morph-olive { --morph: #a8d16f; }

/* Where there's room, the minerals and the shells stand beside the tank, and make it no taller. */
@media (min-width: 1140px) {
  .tank-side { grid-template-columns: minmax(0, 1fr) 184px; }
  .advice, .planning { grid-column: 1 / -1; }
  .bench { grid-area: 1 / 2; contain: size; }
  .notice { grid-area: 1 / 1 / 2 / 2; }
}

/* In one column, the cards come before the bench, whose list of shells would push them about. */
@media (max-width: 900px) {
  .page { max-width: none; padding: 10px 10px 70px; }
  main { position: relative; display: flex; flex-direction: column; align-items: stretch; }
  .tank-side, .notes-side { display: contents; }
  .bench { order: 1; }
  .cabinet, .diary { order: 2; }
  .toasts { --toasts-inset: auto 1rem 4rem auto; }
}
