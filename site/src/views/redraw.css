.tools { --gap: .35rem }
.progress { margin-block: -.4rem }

.on-call:focus-within {
  position: fixed;
  z-index: 3;
  bottom: 1rem;
  padding: .5rem;
  border: 1px solid var(--foreground);
  border-radius: 10px;
  background: var(--panel);
}
