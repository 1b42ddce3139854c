@import "stet/look";
@palette { color: #c93a6e; gray: warm }

:root {
  --radius: 10px;
  --font-heading: "Iowan Old Style", Palatino, Georgia, serif;
}

html, body { height: 100%; overflow: hidden; background: #1274c4; }
canvas { position: fixed; inset: 0; width: 100%; height: 100%; touch-action: none; }
canvas:focus-visible { outline: 2px solid white; outline-offset: -2px; }

/* The card and the messages stay in the room between the bars, which the page measures. It also
   sets --near-left and each --card-… here, from panels/card_size.stet. */
main {
  --room-top: calc(var(--top-bar) + 0.25rem);
  --room-bottom: calc(var(--bottom-bar) + 0.25rem);
  --room-height: calc(100dvh - var(--room-top) - var(--room-bottom));
  user-select: none;
}

.panel {
  pointer-events: auto;
  padding: 0.3rem;
  border-radius: 14px;
  color: var(--foreground);
  background: #fffaf0f0;
  box-shadow: 0 2px 10px #1b2a4040;
  --gap: 0.15rem;
}

.no-gpu { position: fixed; top: 45%; left: 50%; translate: -50%; padding: 1rem 1.5rem; }

.almanac {
  position: fixed;
  inset: 0.6rem 0.6rem auto;
  display: flex;
  justify-content: space-between;
  align-items: start;
  gap: 0.4rem;
  pointer-events: none;
}
.title { padding: 0.35rem 0.8rem; white-space: nowrap; }
.title h1 { margin: 0; font-size: clamp(0.85rem, 3.4vw, 1.25rem); }
.title p { margin: 0; font-size: clamp(0.65rem, 2.6vw, 0.85rem); font-variant-numeric: tabular-nums; }
.coins { font-weight: 600; color: #8a5a00; }

.orders-button { display: flex; align-items: center; gap: 0.4rem; width: auto; padding: 0.35rem 0.8rem; white-space: nowrap; font-size: 0.85rem; color: #402800; background: #ffd84a; }
.orders-button:hover { background: #ffe37d; }
.orders-button svg { width: 1.2rem; height: 1.2rem; color: #1447b8; fill: #1f5cf0; }
.orders-button b { font-size: 1rem; }
.glance { display: none; margin-left: 0.3rem; padding-left: 0.7rem; border-left: 1px solid #40280040; text-align: left; }
.glance small { color: inherit; }

.forecast { display: flex; margin: 0; list-style: none; white-space: nowrap; }
.forecast li { display: grid; justify-items: center; margin: 0; padding: 0.25rem min(0.5rem, 0.8vw) 0.1rem; border-radius: 10px; }
.forecast svg { width: 1.4rem; height: 1.4rem; }
.forecast small { color: inherit; font-size: clamp(0.6rem, 2.4vw, 0.75rem); }
.sky-sunny svg { color: #d98200; }
.sky-windy svg { color: #12857c; }
.sky-shower { background: #cfe2f8; }
.sky-storm { color: white; background: #35487a; }

.toolbar {
  position: fixed;
  inset: auto 0 0;
  padding: 0 0.6rem 0.6rem;
  display: flex;
  flex-wrap: wrap;
  justify-content: center;
  gap: 0.4rem 0.6rem;
  pointer-events: none;
}
.toolbar [aria-pressed="true"] { color: var(--primary-foreground); background: var(--primary); }

.toolbar .crew { align-self: stretch; align-content: center; padding: 0 0.6rem; }

.inspector { position: fixed; left: var(--card-margin); bottom: var(--room-bottom); width: var(--card-width); padding: 0.6rem; pointer-events: none; font-size: 0.8rem; }
.inspector h2 { margin: 0; font-size: 1.05rem; }
.inspector p { margin: 0; color: var(--muted-foreground); }
.inspector .verdict { margin-top: 0.5rem; color: inherit; font-weight: 600; }
.inspector .outcome { color: inherit; font-weight: 600; }
.inspector .suits { color: #1447b8; }

.gauge { display: grid; grid-template-columns: 1fr auto; margin-top: 0.35rem; font-variant-numeric: tabular-nums; }
.gauge [role="meter"] { grid-column: span 2; overflow: hidden; border-radius: 4px; background: #0002; }
.gauge [role="meter"] div { height: 7px; background: var(--mineral); }
/* On so short a bar, 99% would look full. */
.gauge [role="meter"]:not([aria-valuenow="100"]) div { max-width: calc(100% - 5px); }
.gauge-chalk { --mineral: #93856c; }
.gauge-salt { --mineral: #f2699a; }
.gauge-bitter { --mineral: #e8960c; }

.heap-label, .hint, .invitation, .cursor { position: fixed; pointer-events: none; }
.cursor { translate: -50% -50%; font: 700 1.6rem / 1 sans-serif; color: white; text-shadow: 0 0 2px black, 0 0 2px black; }
.hint {
  translate: -50% -50%;
  padding: 1px 8px;
  border-radius: 1rem;
  white-space: nowrap;
  font-size: 13px;
  font-weight: 700;
  color: #402800;
  background: #ffd84a;
  box-shadow: 0 1px 4px #0008;
}
.hint::after { content: ""; position: absolute; border: 5px solid transparent; }
.hint-above::after { top: 100%; left: 50%; translate: -50%; border-top-color: #ffd84a; }
.hint-below::after { bottom: 100%; left: 50%; translate: -50%; border-bottom-color: #ffd84a; }
.hint-left::after { left: 100%; top: 50%; translate: -1px -50%; border-left-color: #ffd84a; }
.hint-right::after { right: 100%; top: 50%; translate: 1px -50%; border-right-color: #ffd84a; }
.invitation { translate: -50% -50%; white-space: nowrap; font: italic clamp(13px, 1.5vmax, 22px) var(--font-heading); color: #fff6e4; text-shadow: 0 1px 3px #402810; }
.heap-label {
  display: flex;
  justify-content: center;
  font-weight: 600;
  line-height: 1;
  color: white;
  text-shadow: 0 1px 2px #301808, 0 0 2px #301808;
}

.help > *, .ledger > *, .orders > *, .stopped > * { margin-block: 0 0.8rem; }
.help > button, .ledger > button, .orders > button, .stopped > button { margin-bottom: 0; }
.help h2, .orders h2 { outline: none; }
dialog.help, dialog.ledger, dialog.orders { width: 38rem; }
.ledger tbody tr:last-of-type { font-weight: 700; }

.next-call { display: flex; align-items: center; gap: 0.4rem; font-weight: 600; }
.orders li { flex-wrap: wrap; justify-content: space-between; gap: 0.2rem 0.8rem; }
.orders li > * { flex: none; margin: 0; }
.orders li p, .order-bar { width: 100%; }
.orders li p { color: var(--muted-foreground); font-size: 0.9em; }
.order-bar { display: flex; overflow: hidden; height: 8px; border-radius: 4px; background: #0002; }
.order-bar div { flex: none; background: var(--mineral); }
.order-bar div + div { opacity: 0.4; }

/* These are palette.stet's colors for brine, from seawater's strength to the bitter salts' limit. */
.legend {
  display: grid;
  grid-template-columns: 12fr 46fr 28fr 14fr;
  padding-top: 1.3rem;
  text-align: center;
  font-size: 0.8rem;
  background: linear-gradient(to right, #1f86d0 4%, #1cb3c0 14%, #45c486 26%, #b4d66a 42%, #ffb592 54%, #fb7fa6 64%, #e84c86 77%, #96285e 90%) top / 100% 1.1rem no-repeat;
}
.legend span + span { border-left: 1px solid; }

.confetti { position: fixed; inset: 0; overflow: hidden; pointer-events: none; }
.confetti i { position: absolute; top: -2rem; width: 0.6rem; height: 1rem; animation: flutter 4s linear; }
@keyframes flutter { to { transform: translate(3rem, calc(100vh + 4rem)) rotate3d(1, 2, 1, 1440deg); } }
@media (prefers-reduced-motion) { .confetti { display: none; } }

@media (pointer: coarse) {
  .almanac .orders-button { min-height: 44px; }
}

@media (min-width: 62rem) {
  .glance { display: grid; }
}

/* On a phone held sideways, the top bar is slim, so that every heap can be clicked. */
@media (orientation: landscape) and (max-height: 30rem) {
  .almanac { top: 0.2rem; }
  .title { padding-block: 0.15rem; }
  .title h1 { font-size: 0.95rem; line-height: 1.1; }
  .title p { font-size: 0.75rem; line-height: 1.25; }
  .orders-button { min-height: 2.2rem; padding-block: 0.1rem; }
  .glance { line-height: 1.15; }
  .forecast { padding-block: 0.1rem; }
  .forecast li { padding-block: 0.1rem 0; }
  .forecast svg { width: 1.1rem; height: 1.1rem; }
  .forecast small { font-size: 0.65rem; line-height: 1.2; }
  .inspector { padding-block: 0.4rem; line-height: 1.25; }
}

@media (max-width: 760px) {
  .toolbar { column-gap: 0.3rem; }
  .toolbar .panel { --gap: 0rem; }
  .toolbar .crew { padding-inline: 0.25rem; }
  .toolbar button:not(.icon) { gap: 0.2rem; padding-inline: 0.4rem; }
}

/* On a phone, each name goes under its icon. Then the toolbar is one row sideways and two upright,
   with every button still a finger wide. */
@media (max-width: 42rem), (pointer: coarse) and (max-width: 56rem) {
  .toolbar { padding: 0 0 0.2rem; gap: 3px; }
  .toolbar .panel { --gap: 0rem; padding: 1px; border-radius: 11px; }
  .toolbar .panel > :is(button, .crew) { display: grid; grid-template-columns: auto; place-content: center; justify-items: center; gap: 0.1rem; width: 44px; height: 44px; padding: 0; font-size: 0.7rem; line-height: 1; }
  .toolbar .crew input { margin: 0; }
}

/* On an upright phone the title gives up some of its room to the orders. */
@media (max-width: 32rem) {
  .almanac { gap: 0.25rem; }
  .title { padding: 0.25rem 0.5rem; }
  .title h1 { font-size: clamp(0.65rem, 3.1vw, 1rem); line-height: 1.1; }
  .title p { gap: 0 0.3rem; font-size: clamp(0.6rem, 2.5vw, 0.75rem); line-height: 1.2; }
  .orders-button { flex: none; flex-direction: column; gap: 0.1rem; padding: 0.5rem 0.35rem 0.35rem; }
  .orders-button b { font-size: 0.7rem; }
  .forecast { padding-inline: 0.15rem; }
  .forecast li { padding-inline: 0.6vw; }
}

/* ## Where the card stands. It goes to the far side when the pointer is near. */

@media (orientation: landscape) {
  .inspector.near-left { inset: var(--room-top) var(--card-margin) auto auto; }
}

/* In a tall window the sea is at the top, so the card goes there. */
@media (orientation: portrait) {
  .inspector p:not(.verdict, .suits, .outcome) { display: none; }
  .inspector .verdict { position: absolute; inset: 0.3rem 0.6rem auto auto; }
  .inspector { inset: calc(var(--room-top) + var(--drop)) 0.6rem auto; width: auto; display: grid; grid-template-columns: repeat(3, 1fr); column-gap: 0.7rem; }
  .inspector.near-top { inset: auto 0.6rem var(--room-bottom); }
  .inspector > :not(.gauge) { grid-column: span 3; }
  .inspector h2 { justify-self: start; }
  .gauge > * { grid-column: span 2; }
  .invitation { rotate: -90deg; }
}

/* On the narrowest phones, a great heap's price would run into its grade. */
@media (max-width: 22rem) {
  .inspector h2 { font-size: 0.85rem; }
  .inspector .verdict { font-size: 0.7rem; }
}

/* ## Where the messages stand. They keep clear of the card, and of a dialog's buttons, which are in
   the lower half of the window. Older ones that don't fit are scrolled to.

   A window is upright, roomy or low, and no rule below overrides another. A media query can't read
   a variable, so these two sizes have to be changed by hand if the card's size changes:
   - A height of 44rem leaves about 20rem for messages, after the bars and the tallest card.
   - A width of 48rem leaves about 20rem for them, between --near-left and --card-column. */

.toasts {
  --card-column: calc(var(--card-width) + 2 * var(--card-margin));
  --top-left: var(--room-top) auto auto 0.6rem;
  --top-right: var(--room-top) 0.6rem auto auto;
  --bottom-left: auto auto var(--room-bottom) 0.6rem;
  --bottom-right: auto 0.6rem var(--room-bottom) auto;
  --above-dialog-buttons: calc(50dvh - var(--room-top));
  --beside-card: calc(100vw - var(--card-column) - 0.6rem);
  max-height: var(--messages-height) !important; /* The widget sets its own on the element. */
  overflow: hidden auto;
  scrollbar-width: none;
}

/* Upright, they're at the top, and leave room below for the card. */
@media (orientation: portrait) {
  .toasts { --toasts-inset: var(--top-right); }
  main:has(dialog) .toasts { --messages-height: var(--above-dialog-buttons); }
  main:not(:has(dialog)) .toasts { --messages-height: calc(var(--room-height) - var(--card-tallest-across) - 1rem); }
}

/* A roomy window has them beside the card when that's on the left, and under it on the right. */
@media (orientation: landscape) and (height > 44rem) {
  .toasts { --toasts-inset: var(--bottom-right); --messages-height: calc(var(--room-height) - var(--card-tallest-at-side) - 1.75rem); max-width: var(--beside-card); }
}

/* A low one has no room for them under the card, so they move when it goes to the right. */
@media (orientation: landscape) and (height <= 44rem) {
  main:has(dialog) .toasts { --toasts-inset: var(--top-right); --messages-height: var(--above-dialog-buttons); max-width: var(--beside-card); }
  main:not(:has(dialog, .near-left)) .toasts { --toasts-inset: var(--bottom-right); --messages-height: var(--room-height); max-width: var(--beside-card); }

  /* They stand between the card and the pointer, 5px from the farthest that it can be. */
  @media (width > 48rem) {
    main:has(.near-left) .toasts { --toasts-inset: auto var(--card-column) var(--room-bottom) auto; --messages-height: var(--room-height); max-width: calc(100vw - var(--card-column) - var(--near-left) - 5px); }
  }

  /* If that's too narrow, they pass above or below the pointer. Several may still reach it, so they
     let a mouse through, or the card would go and they'd jump back. */
  @media (width <= 48rem) {
    main:has(.near-left) .toasts { --messages-height: var(--room-height); max-width: var(--beside-card); }
    main:has(.near-left.in-lower-half) .toasts { --toasts-inset: var(--top-left); }
    main:has(.near-left:not(.in-lower-half)) .toasts { --toasts-inset: var(--bottom-left); }
    @media (hover: hover) {
      main:has(.near-left) :is(.toasts, .toast) { pointer-events: none; }
    }
  }
}

/* A message that names an order takes three lines, which on a phone must fit in the room of two. */
@media (max-width: 42rem), (max-height: 30rem), (pointer: coarse) and (max-height: 48rem) {
  .toast { padding-block: 0.25rem; font-size: 0.8rem; line-height: 1.2; }
}
