.review {
  display: grid;
  grid-template-columns: repeat(auto-fit, minmax(min(21rem, 100%), 1fr));
  gap: 1.4rem 2.5rem;
  align-items: center;
  max-width: 64rem;
  margin: 2rem auto;
  animation: rise 0.6s 0.5s backwards;
}

figure { margin: 0; text-align: center }
.key { display: flex; flex-wrap: wrap; gap: 0.3rem; justify-content: center; margin: 0.6rem 0 }
.account, .nearly { display: grid; gap: 0.9rem }
h2 { font-size: 1.8rem; line-height: 1.15 }

.nearly { padding: 1.1rem 1.3rem; border: 2px dotted var(--gold); border-radius: 1rem }
ol { padding-left: 1.4rem; font: 1.1rem / 1.3 var(--serif) }
li { margin: 0.15rem 0 }
li:last-child { color: var(--gold); font-weight: 600 }
