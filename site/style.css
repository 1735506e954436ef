@import "stet/look";

/* The red of a Hereford's coat, on warm paper. */
@palette { color: #8c3420; gray: warm }

:root {
  --font-size: 15px;
  --font-heading: "Iowan Old Style", "Palatino Linotype", Palatino, Georgia, serif;
  --sire: light-dark(#1d4f86, #a9cdf5);
  --sire-tint: light-dark(#dfecfa, #1c3550);
  --dam: light-dark(#7a5200, #f0d089);
  --dam-tint: light-dark(#faedc8, #453510);
}

h2 { font-family: var(--font-heading); font-size: 1.3rem }

/* A name may be one long word. */
h1, hgroup, .alert, .me, .hints, .history, .change, .decision p, .kin, .candidate, dialog { overflow-wrap: anywhere }

.brand { font-family: var(--font-heading); font-size: 1.15rem }
.me { display: flex; align-items: center; gap: .5rem; color: inherit; text-decoration: none; line-height: 1.15 }
.me .wide-only { max-width: 20rem; white-space: normal }
.me small { display: block; color: var(--muted-foreground); text-transform: capitalize }
.alert { max-width: none }
.short-form { max-width: 30rem }

/* Signing in */
.doorway { display: grid; min-height: 100dvh; grid-template-rows: auto 1fr }
.doorway > aside {
  display: grid; gap: 1rem; align-content: center; padding: 2rem 1.5rem 35vw; color: #fff6ea; font-size: 1.1rem;
  background: url(./pampas.svg) bottom / 100% auto no-repeat, linear-gradient(#4a1a12, #8c3420 58%, #e0913f 92%);
}
.doorway > aside p { max-width: 26rem; margin: 0 }
.doorway > main { width: 100%; max-width: 27rem; margin: 0 auto auto; padding: 1.5rem }
.wordmark { display: flex; align-items: center; gap: .6rem; font: 600 2.5rem var(--font-heading) }
.wordmark svg { width: 2.4rem; height: 2.4rem }
@media (min-width: 52rem) {
  .doorway { grid-template: 1fr / 1fr 1fr }
  .doorway > aside { padding: 4rem 4rem 20vw }
  .doorway > main { margin: auto }
}
.sign-in { width: 100%; max-width: 24rem; margin-inline: auto }
.signed-out { visibility: hidden }
.sign-in-again { width: 26rem; border: 0; background: none; box-shadow: none }
.sign-in-again[open] { display: grid; gap: 1rem }
.sign-in-again > .row { order: -1 }
.sign-in-again::backdrop { background: var(--background) }
fieldset[name=code] { display: contents }

/* Forms */
.long-form { max-width: 54rem }
.fields { display: grid; gap: 1rem; grid-template-columns: repeat(auto-fill, minmax(13rem, 1fr)) }
.form-error { white-space: pre-line; overflow-wrap: anywhere }
input.short { max-width: 10rem }
.pairs { display: grid; gap: .5rem }
.pair { display: grid; grid-template-columns: 5rem 6.5rem 6.5rem 1fr; gap: .25rem .5rem; align-items: baseline }
.pair input { width: 100%; font-variant-numeric: tabular-nums }
@media (max-width: 44rem) {
  .pair { grid-template-columns: 5rem 1fr 1fr }
  .pair .beside { grid-column: 1 / -1 }
}

/* A share of the breed */
.share { display: inline-flex; align-items: center; gap: .5rem }
.meter { flex: none; width: 3rem; height: .45rem; border-radius: 1rem; background: var(--border); overflow: hidden }
.meter > span { display: block; height: 100%; background: var(--primary) }
.fraction { font-variant-numeric: tabular-nums; overflow-wrap: anywhere }
.card > .meter { width: 100%; height: .6rem }
.large-share strong { font: 600 2.4rem/1.1 var(--font-heading); color: var(--primary-text); margin-inline-end: .4rem }

/* An animal or an application */
h1 .badge { margin-inline-start: .75rem; vertical-align: middle; font-family: var(--font-sans); letter-spacing: 0 }
/* In a box of its own, an old name with a mark that reverses text can't reverse the address too. */
.breeder { display: inline-block }
.address { color: var(--foreground) }
.facts { display: flex; flex-wrap: wrap; gap: .75rem 2.25rem }
.facts dt { color: var(--muted-foreground); font-size: .85rem; font-weight: 400 }
.facts dd { margin: 0; font-weight: 500; overflow-wrap: anywhere }
.facts .note { flex-basis: 100% }
.facts .note dd { font-weight: 400 }
main > .facts { margin-block: 1.25rem 1.5rem }
.typed { white-space: pre-line; overflow-wrap: anywhere }
.with-sidebar { display: grid; gap: 1rem; grid-template-columns: minmax(0, 1fr) }
.with-sidebar > * { align-content: start }
@media (min-width: 62rem) { .with-sidebar { grid-template-columns: minmax(0, 1fr) 22rem } }
.history { list-style: none; margin: 0; padding: 0; display: grid; gap: .75rem }
.history li { margin: 0; border-inline-start: 2px solid var(--border); padding-inline-start: .75rem }
.history p { margin: 0 }
.history li:last-child { border-color: var(--primary) }
.change bdi { font-weight: 600 }
.hints ul { margin: .25rem 0 0; padding-inline-start: 1.25rem; list-style: disc }

/* A registrar's decision. The app's own red would read as a refusal, so Admit is green. */
.decision { border-top: 3px solid var(--primary) }
.decision p { margin: 0 }
.decision textarea { min-height: 5rem; margin-bottom: .35rem }
.decision .row > button { flex: 1 }
.decision button[value=admit] { background: #2f6b3a; color: white }

/* Markers. What comes from the sire is always blue, and what comes from the dam is gold. */
.values { white-space: nowrap; font-variant-numeric: tabular-nums }
.values > span { display: inline-block; min-width: 2.6em; padding: .1em .35em; border-radius: .35em; text-align: center; background: var(--muted) }
.values > .from-sire { background: var(--sire-tint); color: var(--sire); font-weight: 600 }
.values > .from-dam { background: var(--dam-tint); color: var(--dam); font-weight: 600 }
.finding { display: inline-flex; vertical-align: middle; align-items: center; gap: .35rem; font-size: .9rem }
.verdict { font-weight: 600 }
.finding svg { flex: none }

/* Lists */
.count { color: var(--muted-foreground); font-variant-numeric: tabular-nums; font-weight: 400 }
@media (min-width: 44rem) { [role=tabpanel] input[type=search] { max-width: 22rem } }
.changed-since { display: block; font-size: .85rem }
.row-link { font-weight: 600 }
.waiting-calves .wrap { overflow-wrap: anywhere }
.waiting-calves .status { white-space: normal }

/* An animal's card has its sex's color, in a form and in the family tree. */
.kin { border: 1px solid var(--border); border-inline-start: 4px solid var(--edge); border-radius: var(--radius); padding: .5rem .75rem; background: var(--card) }
.kin.bull { --edge: var(--sire) }
.kin.cow { --edge: light-dark(#c8921a, #f0d089) }
.kin small, .candidate small { display: block; color: var(--muted-foreground) }
.candidate { padding-block: .3rem }
.parent-picker { display: grid; gap: .35rem; align-content: start }
.parent-picker .role { font-weight: 500 }
.chosen { display: flex; flex-wrap: wrap; justify-content: space-between; align-items: center; gap: .5rem }
.kin.subject { --edge: var(--primary); background: color-mix(in srgb, var(--primary) 7%, var(--card)) }

@media print {
  .no-print { display: none }
  /* This gives the family tree as much room across a sheet as it has on a wide screen. */
  .shell > main { zoom: .62 }
  .with-sidebar { grid-template-columns: minmax(0, 1fr) 22rem }
  .meter, .values > span { print-color-adjust: exact }
}
