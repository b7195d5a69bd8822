@import "stet/look";
@import "./window_sizes.css";

@palette { color: #9a6412; gray: warm; buttons: ink }

:root {
  --radius: 8px;
  --font-heading: "Iowan Old Style", "Palatino Linotype", Georgia, "Liberation Serif", serif;
  --font-sans: "Avenir Next", "Segoe UI", Roboto, "Helvetica Neue", Arial, sans-serif;
  --paper: light-dark(#faf5e8, #1d1914);
  --panel: light-dark(#fffdf7, #29231c);
  --rule: light-dark(#e0d5bb, #443a2d);
  --background: var(--paper);
  --right: light-dark(#1f7a52, #5cc794);
  --wrong: light-dark(#c9381f, #ff7d63);
  --ink: #2b2218;
  --label: #fffdf7;
}

body { background: var(--paper) }

.wheat-amber { --letter: "A"; --wheat: #e9a319; --on-wheat: var(--ink) }
.wheat-bluejay { --letter: "B"; --wheat: #3672c9; --on-wheat: white }
.wheat-cricket { --letter: "C"; --wheat: #23835a; --on-wheat: white }
.wheat-damson { --letter: "D"; --wheat: #a4489f; --on-wheat: white }

@keyframes fade-in { from { opacity: 0 } }
@keyframes wipe-in { from { clip-path: inset(0 100% 0 0) } to { clip-path: inset(0) } }
@keyframes sway { from { transform: skewX(-3deg) } to { transform: skewX(4deg) } }

@media (prefers-reduced-motion: reduce) {
  *, ::before, ::after { animation: none !important; transition: none !important }
}

.chapter { display: flex; flex-direction: column; gap: 1rem }
h2 { margin: 0; font: 700 var(--heading-size) / 1.1 var(--font-heading); letter-spacing: -.01em }
:where(.chapter) p { margin: 0; font: var(--prose-size) / 1.45 var(--font-heading) }
button.primary { min-height: 3rem; padding-inline: 1.5rem; font-size: 1rem }
dfn { font-style: normal; font-weight: 700; box-shadow: inset 0 -.35em #e9a31955 }
.segmented, .chapter > button { align-self: start }
.chapter > [tabindex] { outline: none }
.keys { margin-block: -.4rem; font-size: .8rem; line-height: 1.7 }

/* A phone only spends room on the keys once a keyboard is in use. */
@media (any-hover: none) and (any-pointer: coarse) {
  body:not(:has(:focus-visible)) .keys { display: none }
}
