.scoreboard { display: grid; gap: .5rem }

.score {
  display: grid;
  gap: .3rem;
  padding: .45rem .75rem .5rem;
  border: 1px solid var(--rule);
  border-radius: 10px;
  transition: background-color .3s, border-color .3s;
}

.score.shown { border-color: var(--foreground); background: var(--panel) }

.title { display: flex; align-items: baseline; justify-content: space-between; gap: .5rem; min-height: 1.65rem }
.name { font-weight: 600 }
.rate { color: var(--muted-foreground); font-size: .8rem; white-space: nowrap }
.rate b { color: var(--dot); font: 700 1.5rem / 1.1 var(--font-heading) }

.right { --dot: var(--right) }
.leans_right { --dot: light-dark(#b9d3b8, #3c5a45) }
.leans_wrong { --dot: light-dark(#ebbfa6, #7b4f3a) }
.wrong { --dot: var(--wrong) }

.dots { width: 100%; overflow: visible; cursor: pointer }
.dots path { stroke: var(--dot); stroke-width: 8; stroke-linecap: round }
.dots circle { fill: none; stroke: var(--foreground); stroke-width: 2.5 }
.current .dots { animation: wipe-in 1.1s steps(50) }

/* This is as tall as the dots and the counts, so that Clear doesn't move the page. */
.unsown { padding-block: calc(10% + .9rem); line-height: 1.5rem; text-align: center }

.counts { display: grid; grid-template-columns: auto auto; justify-content: space-between; column-gap: .5rem }
.counts button { min-height: 1.5rem; font-size: .8rem; opacity: 1 }
.counts button:enabled:hover { text-decoration: underline }
.counts .leans_wrong { order: 1 }

.counts button::before {
  content: "";
  display: inline-block;
  width: .7em;
  height: .7em;
  margin-right: .4em;
  border-radius: 50%;
  background: var(--dot);
}

/* The dots keep their colors in a contrast theme, so their swatches do too. */
@media (forced-colors: active) {
  .counts button::before { forced-color-adjust: none; margin-left: .3em; outline: 1px solid CanvasText }
  .rate, .rate b { color: inherit }
}
