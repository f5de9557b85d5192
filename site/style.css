@import "stet/look";

/* The build works out the page's colors from this one. `stet doc PAGE-PARTS.look` has the other settings, and the classes. */
@palette { color: #1d5c8f; gray: cool }

:root {
  --range: color-mix(in srgb, var(--primary-text) 16%, transparent);
  --odd: light-dark(#d9730d, #f5a44a);
  --caution: color-mix(in srgb, var(--odd) 9%, var(--card));
}

/* Typed text can be one long word, such as a link. Whatever may break anywhere can be squeezed to
   one letter by its neighbours, so in a table only the "wrap" columns may. */
body { overflow-wrap: anywhere }
th, td:not(.wrap), .brand { overflow-wrap: normal }
td .when, .design-figures strong { white-space: nowrap }

/* Reasons are quoted. */
q { display: block; white-space: pre-line }

/* Accounts */
.sign-in { width: 100%; max-width: 24rem; margin-inline: auto }
.shell > header { height: auto; min-height: 3.25rem }
.own-name { max-width: min(32rem, 20vw); white-space: normal }
.signed-out { visibility: hidden }
.sign-in-again { width: 26rem; border: 0; background: none; box-shadow: none }
.sign-in-again[open] { display: grid; gap: 1rem }
.sign-in-again > .row { order: -1 }
.sign-in-again::backdrop { background: var(--background) }
main > .sign-in { margin-block-start: 10vh }
.sign-in .mark { width: 2.5rem; height: 2.5rem; color: var(--primary-text) }
.short-form { width: 100%; max-width: 32rem }
.inviter, #withdrawn { white-space: normal }
.corrections { display: grid; gap: .5rem; margin: 0; padding: 0; list-style: none; font-size: .8125rem; white-space: normal }
.corrections li { margin: 0 }
.corrections :is(del, ins) { white-space: pre-wrap }
.corrections ins { font-weight: 600; text-decoration: none }
.team > li { flex-wrap: wrap }
.team > li > div { flex-basis: 16rem }
.team .corrections { flex: 1 1 100%; margin-inline-start: 2.5rem; padding-inline-start: .75rem; border-inline-start: 3px solid var(--range) }

/* Forms */
.form-dialog { width: 36rem }
.form-dialog p { margin: 0 }

/* A tall form scrolls to its message, and would otherwise stop short of the dialog's padding. */
.form-dialog .form-error { scroll-margin-block-end: calc(var(--spacing) * 6) }
.newer { --gap: .75rem; padding: 1rem; border: 1px solid var(--odd); border-radius: var(--radius); background: var(--caution) }
.pair-choices {
  display: grid;
  gap: .35rem;
  width: 100%;
  max-height: 15.5rem;
  padding: .6rem .75rem;
  overflow-y: auto;
  border: 1px solid var(--border);
  border-radius: var(--radius);
}
.pair-choices label { display: flex; width: 100% }
.pair-choice { display: grid; flex: 1; grid-template-columns: 1fr auto 4rem; gap: .75rem }
.pair-choice b { text-align: end }
.field-row { display: grid; grid-template-columns: 2fr 1fr; gap: 1rem }
.through-wall { grid-template-columns: 1fr .9rem 1fr }
.through-wall i {
  border: 1px solid var(--muted-foreground);
  border-radius: 2px;
  background: repeating-linear-gradient(135deg, var(--muted-foreground) 0 1px, transparent 1px 5px);
}

/* The list of buildings. A card's link covers the whole card. */
.buildings { display: grid; gap: 1rem; grid-template-columns: repeat(auto-fill, minmax(min(20rem, 100%), 1fr)) }
.building { position: relative; display: grid; gap: .4rem; align-content: start }
.building :is(h2, p) { margin: 0 }
.last-figure { margin-block: .4rem; padding-inline-start: .75rem; border-inline-start: 3px solid var(--range) }
.building:hover { border-color: var(--primary) }
.building h2 a { color: inherit; text-decoration: none }
.building h2 a::after { content: ""; position: absolute; inset: 0 }

/* The register */
td small { display: block; color: var(--muted-foreground); font-weight: normal }
.register td { vertical-align: top; padding-block: .85rem }
.wall-name { font-weight: 600 }
.band-cell { display: grid; gap: .3rem; width: 100%; padding-inline-end: 1rem; color: inherit; text-decoration: none }
.figure { display: flex; flex-wrap: wrap; align-items: baseline; gap: .15rem .6rem }
.figure strong { font-size: 1.375rem; font-variant-numeric: tabular-nums; line-height: 1.3 }
.figure strong span { font-size: max(.875rem, .45em); font-weight: normal; color: var(--muted-foreground) }
@media (min-width: 48rem) { .register table { table-layout: fixed } }

/* On a phone, a wall type's bands share one row equally, so a long badge has to wrap. */
@media screen and (max-width: 48rem) {
  .register td:has(.band-cell) { flex: 1 1 0; min-width: 0 }
  .band-cell { grid-template-columns: minmax(0, 1fr) }
  .band-cell .badge { max-width: 100%; white-space: normal }
}

/* One wall type */
.back { display: inline-flex; align-items: center; gap: .3rem; font-size: .875rem; text-decoration: none }
.band-panel { --gap: 2rem }
.band-panel > * { --gap: 1rem }
.facts { display: flex; flex-wrap: wrap; gap: .5rem clamp(.9rem, 3vw, 2.5rem); margin: 0 }
.facts dt { font-size: .8125rem; font-weight: normal; color: var(--muted-foreground) }
.facts dd { margin: 0; font-size: clamp(1rem, 3vw, 1.25rem); font-weight: 600; font-variant-numeric: tabular-nums }
.loss.aside { color: var(--muted-foreground); text-decoration: line-through }
.standing { max-width: 18rem }
.figure-card .figure strong { font-size: 3rem; line-height: 1.1 }
.revisions { display: grid; gap: 1rem; padding: 0; list-style: none }
.revisions > li { display: flex; flex-wrap: wrap; gap: .25rem 1.5rem; margin: 0 }
.revisions > li > strong { width: 8rem; font-variant-numeric: tabular-nums }
.revisions > li > div { flex: 1 1 20rem; min-width: 0 }
.revisions details { border: 0 }
.revisions summary { width: fit-content; gap: .5rem; color: var(--primary-text) }
.revisions small { display: block; color: var(--muted-foreground) }

/* The history */
.history td { vertical-align: top; padding-block: .6rem }
.history .deed::first-letter { text-transform: uppercase }
.differences { display: flex; flex-wrap: wrap; gap: 0 1rem; margin: 0; padding: 0; list-style: none; font-size: .8125rem }
.differences li { margin: 0 }
.differences ins { font-weight: 600; text-decoration: none }
.timeline { display: grid; gap: .9rem; margin: 0; padding: 0; list-style: none }
.timeline > li { display: grid; grid-template-columns: auto minmax(0, 1fr); gap: .75rem; align-items: start; margin: 0 }
.deed { margin: 0 }

/* The past */
.date-choice label { display: flex; align-items: center; gap: .6rem }
.date-choice input { width: auto }
.past { padding: .6rem 1rem; border: 1px solid var(--odd); border-radius: var(--radius); background: var(--caution) }
:is(.shifts, .unchanged) td:nth-child(2) { white-space: nowrap }
.unchanged { --gap: .25rem; margin-block-start: 1.5rem }
.past p { flex: 1 1 14rem }

/* A link to the past may be far down the page. */
main > .not-loaded { position: sticky; top: 4.5rem; z-index: 5 }

/* Designs */
.designs > header { margin: 0 }
.design-name { font-weight: 600 }
.compare { display: flex; align-items: end }
.compare button { align-self: end }
.compare label { flex: 0 1 16rem; min-width: 0 }
.compared .card { display: grid; gap: .35rem; align-content: start }
.compared :is(h2, p) { margin: 0 }
.coverage, .note { margin: 0 }

/* The extract */
.extract { --gap: 1.5rem }
.extract section { --gap: .75rem }
.extract .revisions > li > div + div { flex-basis: 100% }

@media print {
  .screen-only, .shell > header { display: none }
  :root { font-size: 12px }
  .extract a { color: inherit; text-decoration: none }
  .extract :is(h2, h3) { break-after: avoid }
  .extract tr, .extract .revisions > li { break-inside: avoid }
  .register table { table-layout: fixed }
  :is(.shifts, .unchanged) td:last-child { width: 45% }
}
