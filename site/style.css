@import "stet/look";
@palette { color: #c93a6e; gray: warm }

:root {
  --radius: 10px;
  --font-heading: "Iowan Old Style", Palatino, Georgia, serif;
}

html, body { height: 100%; overflow: hidden; background: #1274c4; }
canvas { position: fixed; inset: 0; width: 100%; height: 100%; touch-action: none; }
main { user-select: none; }

.panel {
  pointer-events: auto;
  padding: 0.3rem;
  border-radius: 14px;
  color: var(--foreground);
  background: #fffaf0f0;
  box-shadow: 0 2px 10px #1b2a4040;
  --gap: 0.15rem;
}

.no-gpu { position: fixed; top: 45%; left: 50%; translate: -50%; padding: 1rem 1.5rem; }

.almanac {
  position: fixed;
  inset: 0.6rem 0.6rem auto;
  display: flex;
  justify-content: space-between;
  align-items: start;
  gap: 0.4rem;
  pointer-events: none;
}
.title { padding: 0.35rem 0.8rem; white-space: nowrap; }
.title h1 { margin: 0; font-size: clamp(0.85rem, 3.4vw, 1.25rem); }
.title p { margin: 0; font-size: clamp(0.65rem, 2.6vw, 0.85rem); font-variant-numeric: tabular-nums; }
.coins { font-weight: 600; color: #8a5a00; }

.forecast { display: flex; margin: 0; list-style: none; white-space: nowrap; }
.forecast li { display: grid; justify-items: center; margin: 0; padding: 0.25rem min(0.5rem, 0.8vw) 0.1rem; border-radius: 10px; }
.forecast svg { width: 1.4rem; height: 1.4rem; }
.forecast small { color: inherit; font-size: clamp(0.6rem, 2.4vw, 0.75rem); }
.sky-sunny svg { color: #d98200; }
.sky-windy svg { color: #12857c; }
.sky-shower { background: #cfe2f8; }
.sky-storm { color: white; background: #35487a; }

.toolbar {
  position: fixed;
  inset: auto 0.6rem 0.6rem;
  display: flex;
  flex-wrap: wrap;
  justify-content: center;
  gap: 0.4rem 0.6rem;
  pointer-events: none;
}
.toolbar [aria-pressed="true"] { color: var(--primary-foreground); background: var(--primary); }

.toolbar .crew { padding: 0 0.6rem; }

.heap-label {
  position: fixed;
  translate: -50%;
  font-size: clamp(9px, 1vmax, 13px);
  font-weight: 600;
  color: white;
  text-shadow: 0 1px 2px #301808;
  pointer-events: none;
}

.toasts { --toasts-inset: auto 0.6rem 4.2rem auto; }
