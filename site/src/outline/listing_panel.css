.listing { display: grid; gap: 1rem; }
.listing > header { display: grid; gap: 0.4rem; }

.diagnosis { display: flex; align-items: center; gap: 0.5em; color: var(--tone); font-weight: 600; }

.views { display: grid; grid-template-columns: repeat(auto-fill, minmax(min(23rem, 100%), 1fr)); gap: 0.75rem; }

.settings { display: flex; flex-wrap: wrap; align-items: center; gap: 0.5rem 1.5rem; }
.visits { display: flex; align-items: center; gap: 0.5rem; }
.visits input { width: 7rem; }
