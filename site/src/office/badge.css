.wheat-name { display: inline-flex; align-items: center; gap: .4em; font-weight: 600 }

.wheat-name::before {
  content: var(--letter) / "";
  flex: none;
  width: 1.7em;
  border-radius: 50%;
  background: var(--wheat);
  color: var(--on-wheat);
  font: 700 .8em / 1.7 var(--font-sans);
  text-align: center;
  forced-color-adjust: none;
}
