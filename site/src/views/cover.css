.cover {
  display: grid;
  grid-template-rows: 1fr auto auto;
  min-height: 100svh;
  overflow: hidden;
  background: linear-gradient(light-dark(#cfe2e2, #141c26), light-dark(#fbf0cf, #42321d) 75%);
}

.words { z-index: 1; align-self: center; padding: 3rem 1.25rem 0; text-align: center }
.words p { text-wrap: balance }
.office { margin: 0; color: var(--primary-text); font-weight: 600; letter-spacing: .14em; text-transform: uppercase }
h1 { margin: .8rem 0 1rem; font: 700 clamp(2.8rem, 7vw, 6rem) / 1 var(--font-heading); letter-spacing: -.025em }
.lede { max-width: 35rem; margin: 0 auto 1.6rem; font: clamp(1.15rem, 2vw, 1.4rem) / 1.4 var(--font-heading) }

.stand { position: relative; height: min(42vh, 60vw); margin-top: -6vh }
/* The stalks aren't drawn while they're out of sight. Their box has a set height, so nothing moves. */
.stand { content-visibility: auto; overflow-clip-margin: 1rem }
.stand, .earth { forced-color-adjust: none }

.stand i {
  position: absolute;
  bottom: 0;
  aspect-ratio: 40 / 150;
  translate: -50%;
  background: linear-gradient(#e3ab38 40%, #b08a2e);
  mask: url(/stalk.svg) 0 0 / 100% 100%;
  transform-origin: bottom;
  animation: sway 2.8s ease-in-out infinite alternate;
}

.stand i:nth-child(3n) { background: linear-gradient(#c48a24 40%, #8c7226) }
.stand i:nth-child(3n + 1) { background: linear-gradient(#efc765 40%, #c2a346) }

.earth { position: relative; display: grid; place-items: center; height: 13vh; overflow: hidden; background: #cdab7e }
.earth p { z-index: 1; margin: 0; color: var(--ink); font: italic 1.1rem var(--font-heading) }

.earth i {
  position: absolute;
  top: 0;
  width: 42%;
  height: min(92%, 9vw);
  translate: -50%;
  background: radial-gradient(50% 100% at top, #53351f 35%, #7c5233 35.5% 58%, #9c6c3f 58.5% 80%, #b98d59 80.5% 99.5%, transparent);
}
