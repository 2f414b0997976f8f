@import "stet/look";

/* The colors are the lagoon's, the sand's, and the purple of seaweed that has dried. */
@palette { color: #0b6b72; gray: warm }

:root {
  --font-size: 16px;
  --radius: 0.75rem;
  --font-heading: "Iowan Old Style", "Noto Serif", Georgia, serif;
  --background: light-dark(#fdfaf3, #14191a);
  --lagoon: linear-gradient(150deg, #084a53, #0b6b72 60%, #0f7f7c);
  --seaweed: light-dark(#8a3f73, #e3a3cb);
  --sun: #f6c453;
}

/* The frame. Its top edge is the border of a kanga. */
.shell::before {
  content: "";
  position: absolute;
  inset: 0 0 auto;
  z-index: 100;
  height: 5px;
  background: repeating-linear-gradient(115deg, #8a3f73 0 14px, var(--sun) 14px 20px, #0b6b72 20px 34px, var(--sun) 34px 40px);
}
.brand { font-family: var(--font-heading) }
.account-link { flex-wrap: nowrap; color: inherit; text-decoration: none }

/* Signing in */
.doorway { display: grid; min-height: 100dvh; grid-template-rows: auto 1fr }
.doorway-picture { display: grid; gap: 0.75rem; align-content: center; justify-items: center; padding: 1.5rem; background: var(--lagoon); color: white; text-align: center }
.doorway-picture img { width: min(26rem, 55%) }
.doorway-picture h1 { font-size: clamp(1.6rem, 4vw, 2.8rem) }
.doorway-picture p { max-width: 28rem }
.doorway-form { display: grid; align-content: center; padding: 1.25rem }
@media (width >= 52rem) { .doorway { grid-template: 1fr / 1fr 1fr } }
.sign-in { width: 100%; max-width: 24rem; margin-inline: auto }
.signed-out { visibility: hidden }
.sign-in-again { width: 26rem; border: 0; background: none; box-shadow: none }
.sign-in-again[open] { display: grid; gap: 1rem }
.sign-in-again > .row { order: -1 }
.sign-in-again::backdrop { background: var(--background) }

/* Forms */
.short-form { max-width: 26rem }
.one-line { display: grid; grid-template-columns: 1fr auto; gap: 0.5rem; align-items: end }
.one-line > .form-error { grid-column: 1 / -1 }
.slip { padding: 1rem; border: 2px dashed var(--border); border-radius: var(--radius) }
.slip dt { color: var(--muted-foreground) }
.slip dd { margin: 0; font: 600 1.3rem/1.6 ui-monospace, monospace; overflow-wrap: anywhere }
