.plot { display: block; overflow: visible; width: calc(100% - 1rem); margin-inline: .5rem }
.plot text { fill: var(--muted-foreground); font-size: 10px; text-anchor: middle }
.plot .tick { stroke: var(--border) }
.plot .range { fill: var(--range) }
.plot .median { stroke: var(--primary-text); stroke-dasharray: 2 2 }
.plot .adopted { stroke: var(--foreground); stroke-width: 2.5; stroke-linecap: round }
.plot circle { fill: var(--primary-text); stroke: var(--background); stroke-width: .75 }
.plot circle.odd { fill: var(--odd) }
.plot circle.aside { fill: none; stroke: var(--muted-foreground); stroke-width: 1.25 }

.legend { display: flex; flex-wrap: wrap; gap: .25rem 1.25rem; padding: 0; list-style: none; font-size: .8125rem; color: var(--muted-foreground) }
.legend li { display: flex; align-items: center; gap: .4rem; margin: 0 }
.legend i { print-color-adjust: exact }
.legend .pair { width: .55rem; height: .55rem; border-radius: 50%; background: var(--primary-text) }
.legend .odd { background: var(--odd) }
.legend .aside { background: none; border: 1px solid var(--muted-foreground) }
.legend .range { width: 1.25rem; height: .75rem; border-radius: 3px; background: var(--range) }
.legend .median { height: .9rem; border-inline-start: 1px dashed var(--primary-text) }
.legend .adopted { height: 1rem; border-inline-start: 3px solid var(--foreground) }

/* On a phone, a small plot only has room for every other number. */
@media screen and (max-width: 48rem) {
  .plot:not(.large) text:nth-of-type(even) { display: none }
}
