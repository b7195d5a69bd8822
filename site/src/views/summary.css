/* The type shrinks with the panel, so that six columns of up to four places still fit side by side. */
.summary { --row-background: transparent; border: 0; border-radius: 0; background: none; font-size: min(1em, 3.3cqw) }
.summary :global(table) { width: 100%; min-width: 0; table-layout: fixed; font-size: inherit }

:global(.summary) :is(th, td) {
  height: 1.6em;
  padding: 0;
  overflow: visible;
  border: 0;
  background: none;
  box-shadow: none;
  color: inherit;
  font-size: inherit;
  line-height: 1.1;
  text-align: right;
  vertical-align: middle;
}

:global(.summary) th:first-child { width: 5.9em; text-align: left }
:global(.summary) th[scope="col"] { border-bottom: 1px solid var(--rule) }
:global(.summary) th:last-child { padding-right: .5em; font-weight: 700 }
:global(.summary) tr:last-child > :is(td, th[scope="row"]) { border-top: 1px solid var(--rule) }
th :global(.wheat-name) { display: flex }
td:not(:last-child) :global(.average) { font-weight: 400 }

button {
  display: block;
  width: 100%;
  min-height: 24px;
  padding: .1em .5em .2em .8em;
  font: inherit;
  text-align: right;
  text-decoration: underline dotted;
  white-space: normal;
  outline-offset: -2px;
}

:global(.summary) .mapped { background: #e9a3192e }
.mapped button { border-radius: 0; box-shadow: inset 0 -2px var(--foreground); text-decoration: none }
