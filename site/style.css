@import "stet/look";
@palette { color: #c93a6e; gray: warm }

:root {
  --radius: 10px;
  --font-heading: "Iowan Old Style", Palatino, Georgia, serif;
}

html, body { height: 100%; overflow: hidden; background: #1274c4; }
canvas { position: fixed; inset: 0; width: 100%; height: 100%; touch-action: none; }
main { user-select: none; }

.panel {
  pointer-events: auto;
  padding: 0.3rem;
  border-radius: 14px;
  color: var(--foreground);
  background: #fffaf0f0;
  box-shadow: 0 2px 10px #1b2a4040;
  --gap: 0.15rem;
}

.no-gpu { position: fixed; top: 45%; left: 50%; translate: -50%; padding: 1rem 1.5rem; }

.toolbar {
  position: fixed;
  inset: auto 0.6rem 0.6rem;
  display: flex;
  flex-wrap: wrap;
  justify-content: center;
  gap: 0.4rem 0.6rem;
  pointer-events: none;
}
.toolbar [aria-pressed="true"] { color: var(--primary-foreground); background: var(--primary); }

.toolbar .crew { padding: 0 0.6rem; }

.heap-label {
  position: fixed;
  translate: -50%;
  font-size: clamp(9px, 1vmax, 13px);
  font-weight: 600;
  color: white;
  text-shadow: 0 1px 2px #301808;
  pointer-events: none;
}

.toasts { --toasts-inset: auto 0.6rem 4.2rem auto; }
