.plots { position: absolute; inset: 0 }

.plot {
  --alley: .75cqw;
  position: absolute;
  left: calc(var(--column) * 12.5% + var(--alley));
  top: calc(var(--row) * 25% + var(--alley));
  width: calc(var(--width) * 12.5% - 2 * var(--alley));
  height: calc(var(--height) * 25% - 2 * var(--alley));
  display: flex;
  flex-direction: column;
  align-items: center;
  justify-content: center;
  border: 1px solid #fffdf799;
  border-radius: .8cqw;
  font-size: max(10px, min(.625rem, 2.7cqw), 1.35cqw + var(--height) * .4cqw);
  transition: .7s cubic-bezier(.5, 0, .2, 1);
  transition-property: left, top, width, height;
  animation: fade-in .7s;
}

.sheaf {
  flex: none;
  width: calc(var(--height) * 5.6cqw);
  aspect-ratio: 1;
  margin-bottom: -.5cqw;
  overflow: hidden;
  border: max(1px, .25cqw) solid var(--label);
  border-radius: 50%;
  background: var(--wheat);
}

.sheaf::before {
  content: "";
  display: block;
  height: 100%;
  background: #fff6d6;
  mask: url(/stalk.svg) 50% -3%, url(/stalk.svg) 4% -22%, url(/stalk.svg) 96% -22%;
  mask-size: auto 180%;
  mask-repeat: no-repeat;
}

.tag {
  flex: none;
  padding: 0 .35em;
  border-radius: .3em;
  background: var(--label);
  box-shadow: 0 1px 3px #0006;
  color: var(--ink);
  font-variant-numeric: tabular-nums;
  line-height: 1.45;
  white-space: nowrap;
}

.fences { position: absolute; inset: 0; width: 100%; height: 100%; fill: none; stroke-linecap: round }
.fences g { animation: fade-in .6s }
.fences path { vector-effect: non-scaling-stroke }
.shadow { stroke: #fffdf7cc; stroke-width: max(3.5px, .7cqw) }
.rail { stroke: var(--ink); stroke-width: max(1.7px, .32cqw) }
