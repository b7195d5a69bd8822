.dials {
  display: grid;
  grid-template-columns: 1fr 1fr;
  gap: .4rem 1.5rem;
  padding-block: .6rem;
  background: var(--paper);
}

label { gap: 0; margin: 0 }
label > span { display: flex; justify-content: space-between }
input { width: 100%; min-width: 0 }
