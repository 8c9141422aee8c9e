.leanings { display: inline-flex; flex-wrap: wrap; gap: 0.3rem; vertical-align: middle }

.hope-tag {
  display: inline-flex;
  gap: 0.3em;
  align-items: center;
  padding: 0.1rem 0.5rem;
  border-radius: 1rem;
  background: var(--question);
  color: var(--ink);
  font: 500 0.76rem / 1.5 var(--font-sans);
  white-space: nowrap;
}

.icons { display: inline-flex; flex: none; gap: 1px }

.icons span {
  display: grid;
  place-items: center;
  width: 1.2rem;
  height: 1.2rem;
  border-radius: 50%;
  background: var(--question);
  color: var(--ink);
}
