.cabinet { display: grid; gap: 6px; }
h2 { padding-left: 4px; }
.shelves { display: flex; flex-wrap: wrap; gap: 10px; }

figure {
  display: grid;
  flex: 1 1 auto;
  grid-template-rows: 1fr auto;
  margin: 0;
  overflow: hidden;
  border: 5px solid #5b3d24;
  border-radius: 8px;
  background: radial-gradient(at 50% 0, #3a3038, #1b161d 80%);
  box-shadow: inset 0 0 22px #000a;
}

ol {
  display: flex;
  flex-wrap: wrap;
  align-items: end;
  justify-content: space-evenly;
  gap: 6px 4px;
  margin: 0;
  padding: 10px 8px 6px;
  list-style: none;
}

li { display: grid; justify-items: center; margin: 0; font-size: 0.76rem; line-height: 1.25; }
small { color: #b5a8b0; font-size: 0.7rem; }
canvas { display: block; margin-bottom: 3px; }
.silhouette { filter: brightness(0) invert(1); opacity: 0.07; }

figcaption {
  margin: 0;
  padding: 3px 0 0;
  background: #5b3d24;
  color: #f6e9c8;
  font: 600 1rem var(--font-heading);
  text-align: center;
}

/* On a phone, sizes 1 to 5 fit in one row. */
@media (max-width: 560px) {
  canvas { zoom: 0.72; }
}
