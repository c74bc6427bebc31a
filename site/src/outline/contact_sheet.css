.contacts { display: grid; grid-template-columns: repeat(auto-fill, minmax(min(11.5rem, 45%), 1fr)); gap: 0.25rem; margin: -0.4rem; }
.contact { display: grid; grid-template-columns: 100%; align-content: start; gap: 0.2rem; padding: 0.4rem; border-radius: 12px; text-align: start; white-space: normal; }
.contact:hover { background: var(--accent); }
.title { margin-top: 0.2rem; font-size: 0.84rem; font-weight: 600; line-height: 1.3; overflow-wrap: anywhere; }
