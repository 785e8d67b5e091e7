.chosen-fixes {
  display: flex;
  flex-wrap: wrap;
  gap: 0.35rem;
  margin: 0;
  padding: 0;
  list-style: none;
}

li { margin: 0; }
button { height: auto; padding-block: 0.25rem; white-space: normal; text-align: start; }
