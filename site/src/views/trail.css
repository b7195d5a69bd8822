nav { display: flex; gap: 4px }
button { flex: 1; height: 1.25rem; min-height: 0; background: none }

button::before {
  content: "";
  display: block;
  height: 4px;
  border-radius: 2px;
  background: var(--rule);
  transition: background-color .4s;
}

.passed::before { background: #c98f24 }
button:hover::before { background: var(--foreground) }

@media (forced-colors: active) {
  button::before { background: GrayText }
  .passed::before { background: Highlight }
}
