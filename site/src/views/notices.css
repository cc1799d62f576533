/* It's kept short, so that it leaves the doorways' numbers in sight. */
.notice {
  position: absolute;
  top: 8px;
  left: 50%;
  display: grid;
  justify-items: center;
  gap: 4px;
  width: min(40rem, 94%);
  padding: 8px 16px 10px;
  border: 1px solid #ffffff26;
  border-radius: 14px;
  background: #08191ee0;
  text-align: center;
  translate: -50%;
}

.notice h2 { margin: 0; color: #f6e9c8; font-size: 1.5rem; }
.notice p { margin: 0; font-size: 0.92rem; line-height: 1.35; }

.paused { position: absolute; z-index: 2; top: 14px; left: 14px; background: #08191ed9; }

@media (max-width: 900px) {
  .notice { position: static; width: auto; translate: none; }
}
