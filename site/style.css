@import "stet/look";

/* The colors are the lagoon's, the sand's, and the purple of seaweed that has dried. */
@palette { color: #0b6b72; gray: warm }

:root {
  --font-size: 16px;
  --radius: 0.75rem;
  --font-heading: "Iowan Old Style", "Noto Serif", Georgia, serif;
  --background: light-dark(#fdfaf3, #14191a);
  --card: light-dark(#fff, #1b2223);
  --lagoon: linear-gradient(150deg, #084a53, #0b6b72 60%, #0f7f7c);
  --seaweed: light-dark(#8a3f73, #e3a3cb);
  --dried: light-dark(#985a00, #f6c453);
  --sun: #f6c453;
}

/* The frame. Its top edge is the border of a kanga. */
.shell::before {
  content: "";
  position: absolute;
  inset: 0 0 auto;
  z-index: 100;
  height: 5px;
  background: repeating-linear-gradient(115deg, #8a3f73 0 14px, var(--sun) 14px 20px, #0b6b72 20px 34px, var(--sun) 34px 40px);
}
.shell > header { padding-top: 5px }
:where(.hero, .card, .stack, .doorway-picture) > p, .hero p { margin-block: 0 }
.brand { font-family: var(--font-heading) }
.account-link { flex-wrap: nowrap; color: inherit; text-decoration: none }

/* Signing in */
.doorway { display: grid; min-height: 100dvh; grid-template-rows: auto 1fr }
.doorway-picture { display: grid; gap: 0.75rem; align-content: center; justify-items: center; padding: 1.5rem; background: var(--lagoon); color: white; text-align: center }
.doorway-picture img { width: min(26rem, 55%) }
.doorway-picture h1 { font-size: clamp(1.6rem, 4vw, 2.8rem) }
.doorway-picture p { max-width: 28rem }
.doorway-form .language { justify-self: center }
.doorway-form { display: grid; gap: 1rem; align-content: center; padding: 1.25rem }
@media (width >= 52rem) { .doorway { grid-template: 1fr / 1fr 1fr } }
.sign-in { width: 100%; max-width: 24rem; margin-inline: auto }
.signed-out { visibility: hidden }
.sign-in-again { width: 26rem; border: 0; background: none; box-shadow: none }
.sign-in-again[open] { display: grid; gap: 1rem }
.sign-in-again > .row { order: -1 }
.sign-in-again::backdrop { background: var(--background) }

/* Forms */
.short-form { max-width: 26rem }
.one-line { display: grid; grid-template-columns: 1fr auto; gap: 0.5rem; align-items: end }
.one-line > button { align-self: end }
.one-line > .form-error { grid-column: 1 / -1 }
.slip { padding: 1rem; border: 2px dashed var(--border); border-radius: var(--radius) }
.slip dt { color: var(--muted-foreground) }
.slip dd { margin: 0; font: 600 clamp(1rem, 4.8vw, 1.4rem)/1.6 ui-monospace, monospace; overflow-wrap: anywhere }
.pair { display: grid; grid-template-columns: repeat(auto-fit, minmax(9rem, 1fr)); gap: 0.75rem; align-items: end }
:is(.desk, .amend) [role=combobox] { width: 100% }
input.large { height: 3.25rem; font-size: 1.6rem; font-weight: 600 }
button.large { width: 100%; min-height: 3.25rem; font-size: 1.05rem }
.desk { --column-width: 21rem; align-items: start }

/* The large weight at the top of a screen */
.hero { display: grid; grid-template-columns: 1fr minmax(0, min(32%, 17rem)); align-items: end; gap: 0.5rem; padding: clamp(1rem, 3vw, 2rem); border-radius: calc(var(--radius) * 1.5); background: var(--lagoon); color: white }
.hero > div { align-self: center }
.hero h1 { font: 500 1.05rem var(--font-sans); letter-spacing: 0 }
.hero-weight { font: 700 clamp(2.2rem, 9vw, 4rem)/1.15 var(--font-heading); white-space: nowrap }
.hero-weight small { color: inherit; font-size: 0.45em }
.hero.slim { padding-block: 0.75rem; grid-template-columns: 1fr minmax(0, min(30%, 9rem)) }
.hero.slim .hero-weight { font-size: 2.2rem }

/* Lines of the book */
.kind-delivery, .change-delivery { --tone: var(--primary-text); --fill: #15908f }
.kind-sale, .change-sale { --tone: var(--seaweed); --fill: #a14a86 }
.kind-loss, .change-loss { --tone: var(--dried); --fill: #eeae24 }
.kind-correction, .change-correction { --tone: var(--muted-foreground) }
.kind-amendment, .change-amendment { --tone: var(--foreground); --fill: var(--muted-foreground) }
.kind { display: inline-grid; flex: none; place-items: center; width: 2rem; height: 2rem; border-radius: 50%; background: color-mix(in srgb, var(--tone) 14%, transparent); color: var(--tone) }
.change { color: var(--tone, inherit); font-weight: 600; font-variant-numeric: tabular-nums; white-space: nowrap }
.struck { color: var(--muted-foreground); text-decoration: line-through }
.entries > li { flex-wrap: nowrap; align-items: center }
.entries small { white-space: normal }
.entries > li > div { flex: 1; min-width: 0 }
.entries .strike { flex: 0 0 2rem }
.filters { flex-wrap: nowrap }
.filters > :first-child { flex: 0 1 20rem; min-width: 0 }
.sales { --column-width: 20rem; --gap: 0.5rem }
.sales > div { --gap: 0.25rem; align-content: start; padding-block: 0.75rem }
.sales .sum > :first-child { flex-grow: 0.5 }
.sales h2 { font-size: 1rem }
.amount { display: inline-flex; flex-wrap: wrap-reverse; gap: 0 0.5rem; align-items: center; justify-content: end }
.trailing { display: grid; flex: none; gap: 0.25rem; justify-items: end }
.linked { position: relative }
.linked a::after { content: ""; position: absolute; inset: 0 }

/* A table that wraps its words so as to fit a phone, where a figure must never be cut off. */
.fits table { width: 100%; min-width: 0 }
.fits :is(td, th, th button) { min-width: 0; white-space: normal }
.fits :is(.change, .after, .part) { white-space: nowrap }
@media (width < 30rem) {
  .fits table { font-size: 0.9rem }
  .fits :is(td, th):not(:first-child) { padding-inline-start: 0.25rem }
  .fits :is(td, th):not(:last-child) { padding-inline-end: 0.25rem }
  .fits .kind { display: none }
}

/* Reweighings */
.sum { display: flex; flex-wrap: wrap; gap: 0.75rem; margin: 0 }
.sum > div { flex: 1 }
.sum dt { color: var(--muted-foreground); font-size: 0.85rem; white-space: nowrap }
.sum dd { margin: 0; font-size: clamp(0.95rem, 3.9vw, 1.35rem); font-weight: 600; font-variant-numeric: tabular-nums; white-space: nowrap }
.sum dd small { display: block; font-size: 0.85rem; font-weight: 400 }
.sum .dried dd { color: var(--dried) }
.figures dd { font-size: clamp(0.95rem, 3.9vw, 2rem) }
.decision { border: 2px solid var(--sun) }
.loads { columns: 9rem; padding-inline-start: 2.25rem; column-gap: 2.5rem; list-style: decimal; font-variant-numeric: tabular-nums }
.loads li::marker { color: var(--muted-foreground) }
.news { display: grid; grid-template-columns: auto 1fr auto; gap: 0.75rem; align-items: center; padding: 0.75rem 1rem; border-radius: var(--radius); background: var(--sun); color: #3b2a00; font-weight: 600; text-decoration: none }
@media print { .news { display: none } }

/* Amendments */
.mark { display: block; width: fit-content; font-weight: 600 }
.versions dd { white-space: normal; overflow-wrap: anywhere }

/* Statements */
.hero .hero-note { margin-top: 0.5rem; color: #ffe7a8 }
.bar { display: flex; height: 0.9rem; overflow: hidden; border-radius: 1rem; background: var(--muted) }
.bar > span { flex-basis: 0; background: var(--fill) }
.breakdown dl { display: grid; gap: 0.25rem 1rem; margin: 0 }
.breakdown dl > div { display: flex; justify-content: space-between }
.breakdown dt::before { content: ""; display: inline-block; width: 0.65rem; height: 0.65rem; margin-inline-end: 0.5rem; border-radius: 50%; background: var(--fill, var(--border)) }
.breakdown dd { margin: 0; color: var(--tone, inherit); font-weight: 600; font-variant-numeric: tabular-nums }
@media (width >= 44rem) {
  .breakdown dl { grid-template-columns: repeat(auto-fit, minmax(8.5rem, 1fr)) }
  .breakdown dl > div { display: block }
  .breakdown dd { font-size: 1.4rem }
}
.effects { display: grid; grid-template-columns: repeat(auto-fill, minmax(min(24rem, 100%), 1fr)); gap: 1rem }
.what { display: flex; gap: 0.75rem; align-items: center; padding-block: 0.25rem }
.what small > span { display: inline-block }
.what small { display: block; color: var(--muted-foreground) }
@media screen { .paper-only { display: none } }
@media print {
  .screen-only, .hero img { display: none }
  .hero { padding: 0; background: none; color: black }
  .hero .hero-note { color: inherit }
  .effects > article, .paper-only tr { break-inside: avoid }
}
.part { display: flex; gap: 0.75rem; align-items: center; font-variant-numeric: tabular-nums }
.part meter { width: clamp(2rem, 20vw, 18rem); flex: none }

/* The chart */
.chart { display: grid; grid-template-columns: auto minmax(0, 1fr); gap: 0.4rem 0.6rem; margin: 0; color: var(--muted-foreground); font-size: 0.85rem }
.chart-scale { display: flex; flex-direction: column; justify-content: space-between; line-height: 0; text-align: end }
.chart-days { display: flex; height: 11rem; border-bottom: 1px solid var(--border); background: linear-gradient(var(--border) 1px, transparent 0) 0 0 / 100% 50%; print-color-adjust: exact }
.chart-days > div { display: flex; flex: 1; flex-direction: column; justify-content: end }
.chart-days > div:hover { opacity: 0.7 }
.chart-days span { background: var(--fill) }
.chart-dates { display: flex; grid-column: 2; justify-content: space-between }
.chart figcaption { grid-column: 1 / -1 }
.days { columns: 14rem; padding: 0; list-style: none; font-variant-numeric: tabular-nums }
