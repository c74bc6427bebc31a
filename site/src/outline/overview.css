.overview { display: grid; grid-template-columns: minmax(0, 1fr); gap: 1.5rem; }
.summary, section { display: grid; grid-template-columns: minmax(0, 1fr); gap: 0.7rem; }
.summary { flex: 1 1 24rem; gap: 0.45rem; }
.overview > .caption { row-gap: 0.75rem; }
h3 { font-size: 1.15rem; }

.worst {
  display: grid;
  grid-template-columns: repeat(auto-fill, minmax(min(17rem, 100%), 1fr));
  gap: 0.75rem;
  margin: 0;
  padding: 0;
  list-style: none;
}
.worst li { display: grid; align-content: start; gap: 0.6rem; margin: 0; padding: 0.85rem; }
.worst header { display: grid; justify-items: start; font-size: 0.92rem; }
.worst button { font-weight: 600; text-align: start; white-space: normal; }
