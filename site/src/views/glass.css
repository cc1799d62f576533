.glass {
  position: relative;
  overflow: hidden;
  border-radius: 14px;
  background: #124a55;
  box-shadow: 0 0 0 1px #ffffff22, 0 14px 40px #0008;
}

canvas { display: block; width: 100%; }

/* A finger can still scroll the page up and down, since caves only slide sideways. */
#tank { position: absolute; inset: 0; cursor: pointer; touch-action: pan-y; }
#tank.over-cave { cursor: ew-resize; }

@media (max-width: 900px) and (orientation: portrait) {
  .glass { position: sticky; top: 0; z-index: 1; }
}
