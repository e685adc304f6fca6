.earlier {
  display: grid;
  max-width: min(22rem, 85vw);
  margin-top: 0.25rem;
  border-top: 1px solid var(--border);
}

.earlier p { margin: 0; padding: 0.5rem 0.5rem 0.25rem; font-size: 0.8rem }
.earlier span { white-space: normal; overflow-wrap: anywhere }
