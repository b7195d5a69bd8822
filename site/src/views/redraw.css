.tools { --gap: .35rem }
.progress { margin-block: -.4rem }
.keys { margin-block: -.4rem; font-size: .8rem; line-height: 1.7 }

/* A phone only spends room on the keys once a keyboard is in use. */
@media (any-hover: none) {
  :global(body:not(:has(:focus-visible))) .keys { display: none }
}

.on-call:focus-within {
  position: fixed;
  z-index: 3;
  bottom: 1rem;
  padding: .5rem;
  border: 1px solid var(--foreground);
  border-radius: 10px;
  background: var(--panel);
}

@media (orientation: landscape) {
  .on-call:focus-within { max-width: max(17rem, 33vw) }
}
