.bench { display: flex; flex-wrap: wrap; gap: 8px; }

section { display: grid; flex: 4 1 18rem; align-content: start; gap: 5px; padding: 9px 12px; }
section[aria-label="Minerals"] { flex: 1 1 11rem; }
section.caves { flex: 1 1 20.5rem; }

ul { display: grid; gap: 4px; margin: 0; padding: 0; list-style: none; }
li { display: flex; align-items: center; gap: 4px; margin: 0; }
p { margin: 0; }

.about { display: grid; flex: 1; font-size: 0.9rem; line-height: 1.15; }
.about b { color: var(--morph, inherit); font-weight: 600; }
.about b::first-letter { text-transform: uppercase; }
.about small, .hint { color: var(--muted-foreground); font-size: 0.78rem; font-variant-numeric: tabular-nums; }

.title { display: flex; flex-wrap: wrap; align-items: baseline; column-gap: 6px; }
.place { color: #f6e9c8; font-size: 0.78rem; font-style: italic; }

/* This matches the plate over each doorway in the picture. */
.doorway {
  display: grid;
  place-items: center;
  width: 1.6rem;
  height: 1.6rem;
  border-radius: 50%;
  background: #f3e7c6;
  color: #3a2a12;
  font-weight: 700;
}

.water { font-size: 0.9rem; line-height: 1.2; }
.water b { font-size: 1.35rem; font-variant-numeric: tabular-nums; }

label { font-size: 0.85rem; }

@media (pointer: coarse) {
  label { padding-block: 8px; }
}

/* Beside the tank, this leaves room for three shells before their list has to scroll. */
@media (min-width: 1140px) {
  .caves ul { gap: 14px; margin-top: 6px; }
  .bench { display: grid; grid-template-rows: auto minmax(0, 1fr); }
  section[aria-label="Minerals"] { gap: 3px; padding-block: 7px; }
  section[aria-label="Shed shells"] { overflow-y: auto; }
  .shed { flex-wrap: wrap; }
  .shed .about { flex-basis: 100%; }
  .shed button { flex: 1; }
}
