ul { display: flex; flex-wrap: wrap; justify-content: center; gap: 8px 26px; margin: 0 0 4px; padding: 0; }
li { display: grid; justify-items: center; gap: 2px; margin: 0; font-size: 0.88rem; }
li .star { width: 2.2rem; height: 2.2rem; }
