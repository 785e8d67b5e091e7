.lead {
  display: flex;
  flex-wrap: wrap;
  align-items: center;
  justify-content: space-between;
  gap: 1rem 3rem;
  padding-block: 1.4rem;
}

.lead > div:first-child { flex: 1 1 30rem; }
h2 { margin: 0; font-size: clamp(1.8rem, 3.4vw, 2.7rem); line-height: 1.08; }
em { display: inline-block; color: var(--late); font-style: normal; }

.deck {
  max-width: 44rem;
  margin: 0.5rem 0 0;
  font: 1.15rem/1.4 var(--font-heading);
}

.suggestion {
  flex: 0 1 24rem;
  padding-inline-start: 1.25rem;
  border-inline-start: 1px solid var(--faint);
}

.suggestion p { margin: 0 0 0.6rem; font: 1.05rem/1.35 var(--font-heading); }
.suggestion button { height: auto; padding-block: 0.35rem; white-space: normal; text-align: start; }
