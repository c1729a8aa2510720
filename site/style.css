@import "stet/look";
@import "./timeline.css";

/* A ledger: blue-black ink on warm paper, with rules in place of boxes. */
@palette { color: #23456e; gray: warm }

:root {
  --background: light-dark(#fdfcf8, #171614);
  --radius: 3px;
  --font-heading: Charter, "Iowan Old Style", Georgia, "Liberation Serif", serif;
  --font-figures: ui-monospace, "SF Mono", Menlo, Consolas, "Liberation Mono", monospace;
  font-variant-numeric: tabular-nums;
}

h1 { font-size: 2rem; letter-spacing: 0 }
h2 { font-family: var(--font-heading); font-size: 1.3rem; letter-spacing: 0 }
main.flow > section, main.flow > .columns > section { border-top: 1.5px solid var(--foreground); padding-top: .75rem }
.shell > header { border-bottom: 3px double var(--input) }
.brand { font-family: var(--font-heading); font-size: 1.2rem }
.me { color: inherit; line-height: 1.2; text-align: end; text-decoration: none }
.me:hover { text-decoration: underline }
.tag { font-family: var(--font-figures); font-weight: 600; white-space: nowrap }
form > footer { padding-top: 0; border-top: 0 }
.list small { white-space: normal }
.list small.danger { color: var(--destructive) }
.short-form { max-width: 26rem }
form.inline { display: flex; flex-flow: row wrap; gap: .75rem; align-items: start; max-width: none }
form.inline > button { margin-top: 1.65rem }
.fields { display: grid; grid-template-columns: repeat(auto-fit, minmax(9rem, 1fr)); gap: 1rem; align-items: start }

/* The desk */
.finder { width: min(22rem, 100%) }
.finder input { width: 100% }
.problem { display: grid; grid-template-columns: repeat(auto-fit, minmax(min(24rem, 100%), 1fr)); gap: .5rem 2rem; padding-top: 1rem; border-top: 1px solid var(--border) }
.trouble { color: var(--destructive) }
.remedies { display: grid; gap: .4rem; margin-top: .6rem; padding: 0; list-style: none }
.remedies li { display: flex; gap: .6rem; align-items: baseline; margin: 0 }
.shortage { display: block }
.remedies button { flex: none; min-width: 4rem }

/* A round */
.reading-days { display: grid; grid-template-columns: repeat(auto-fill, minmax(6.5rem, 1fr)); gap: .75rem 0 }
.reading-days button { display: grid; padding: .4rem .6rem; border-left: 2px solid var(--foreground); border-bottom: 1px solid var(--foreground); border-radius: 0; font-weight: 600; text-align: start }
.reading-days small { font-weight: 400 }
.reading-days button:hover { background: var(--selected) }
.reading-days button[aria-pressed=true] { background: var(--primary); color: var(--primary-foreground) }

/* A case */
.lead { max-width: 52rem; font: 1.25rem/1.45 var(--font-heading); overflow-wrap: anywhere }
.stats dd:first-of-type { font-family: var(--font-heading); font-size: clamp(1.25rem, 2.4vw, 1.9rem) }
blockquote { font: italic 1.05rem/1.4 var(--font-heading); overflow-wrap: anywhere; white-space: pre-line }
.readings form, form.request, form.closing { width: 100%; max-width: none }
.request fieldset { display: block; margin-top: .5rem; padding: 0; border: 0 }
.amount-and-words { display: flex; flex-wrap: wrap; gap: 1rem }
.amount-and-words > :last-child { flex: 1 1 20rem }
.used { display: inline-block; min-width: 3rem; color: var(--muted-foreground); font-size: .8125rem; text-align: end }
.comparison { display: grid; grid-template-columns: 1fr 1fr; gap: clamp(1rem, 4vw, 3rem) }
.ledger h3 { margin-bottom: .5rem; font-size: .75rem; letter-spacing: .06em; text-transform: uppercase }
.entry { display: flex; justify-content: space-between; align-items: baseline; max-width: none; padding-block: .4rem; border-bottom: 1px solid var(--border) }
.entry.total { border: 0 }
.total > :last-child { font: 700 clamp(1.25rem, 4vw, 2rem) var(--font-heading) }
.gauge { height: .9rem; background: repeating-linear-gradient(to right, var(--primary-text) 0 2px, transparent 2px 5px); print-color-adjust: exact }

/* Billing */
.reason { max-width: 24rem; overflow-wrap: anywhere; white-space: normal }

/* Signing in */
.doorway > * { width: 100%; max-width: 26rem; margin-inline: auto }
.doorway > hgroup { margin-top: 6vh }
.doorway .masthead { margin-bottom: .75rem; padding-bottom: .5rem; border-bottom: 3px double var(--foreground); color: var(--foreground); font: 700 2.25rem var(--font-heading) }
.sign-in { width: 100%; margin-inline: auto }
.signed-out { visibility: hidden }
.sign-in-again { width: 26rem; border: 0; background: none; box-shadow: none }
.sign-in-again[open] { display: grid; gap: 1rem }
.sign-in-again > .row { order: -1 }
.sign-in-again::backdrop { background: var(--background) }
fieldset[name=code] { display: contents }
