.quarters {
  position: absolute;
  inset: 0;
  display: grid;
  grid-template: 1fr 1fr / 1fr 1fr;
  gap: .5cqw;
  margin: 0;
  padding: .5cqw;
  list-style: none;
}

.quarters > :global(li:not(.lifted)) { position: relative }
.quarters > :global(li) { margin: 0; padding: 0; border: 0; background: none }

.quarters :global(button) {
  position: absolute;
  z-index: 1;
  top: 1cqw;
  left: 1cqw;
  background-color: var(--label);
  color: var(--ink);
}

.quarter {
  position: absolute;
  inset: 0;
  display: grid;
  place-items: center;
  overflow: hidden;
  border: max(2px, .4cqw) solid var(--wheat);
  border-radius: 1cqw;
  /* This is stubble. */
  background:
    repeating-linear-gradient(#e6d096 0 2.2cqw, transparent 0 3cqw),
    repeating-linear-gradient(96deg, #e6d096 0 .8cqw, #bd9f58 0 1cqw);
}

.crop { position: absolute; inset: 0; background: color-mix(in oklab, var(--wheat) 55%, #2b1c0c) }

.crop i {
  position: absolute;
  inset: calc(var(--row) * 21% - 12%) -5% auto;
  height: 62%;
  background: linear-gradient(#fbe9a8 10%, color-mix(in oklab, var(--wheat) 45%, #f3d27a) 42%, var(--wheat) 60%, transparent);
  mask: url(/stalk.svg) calc(var(--row) * 1.7cqw) 0 / auto 100% repeat-x;
  transform-origin: bottom;
  animation: sway 2.4s calc(var(--row) * -.45s) ease-in-out infinite alternate;
}

.reaping .crop { animation: reap 2s linear both }
.combine { position: absolute; bottom: 6%; width: 60%; animation: drive 2s linear both }

@keyframes reap { from { clip-path: inset(0) } 62.5%, to { clip-path: inset(0 0 0 100%) } }
@keyframes drive { from { left: -60% } to { left: 100% } }

.stake {
  position: relative;
  padding: .4em .8em;
  border-radius: .5em;
  background: var(--label);
  box-shadow: 0 2px 8px #0005;
  color: var(--ink);
  font-size: max(13px, 2.3cqw);
  line-height: 1.2;
  text-align: center;
}

.weight { font: 700 1.7em / 1.1 var(--font-heading); animation: fade-in .5s }
