.ending {
  display: grid;
  gap: 2.5rem;
  padding: 6rem max(1.25rem, 50vw - 30rem);
  background: #33241a;
  color: #f7ecd2;
  color-scheme: dark;
}

h2 { font-size: clamp(2rem, 4.4vw, 3.2rem) }
h3 { margin: .5rem 0 .3rem; font: 700 1.5rem var(--font-heading) }
ul { display: grid; grid-template-columns: repeat(auto-fit, minmax(13rem, 1fr)); gap: 2rem; margin: 0; padding: 0 }
li { margin: 0; padding-top: 1.2rem; border-top: 1px solid #f7ecd244; color: #efc765; font-size: 1.5rem; list-style: none }
li p { margin: 0; color: #f7ecd2; font: 1.16rem / 1.45 var(--font-heading) }
.moral { max-width: 44rem; margin: 0; font: italic 1.6rem / 1.35 var(--font-heading) }
details p { max-width: 44rem; margin-block: .8rem }
