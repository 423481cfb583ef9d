.notes {
  margin-top: -0.4rem;
  min-height: 8rem;
  padding: 0.8rem 0.9rem;
  overflow-y: auto;
  border-radius: 0.3rem;
  background: #f3e2b6;
  box-shadow: inset 0 0 1.6rem #a5702f66;
  color: var(--ink);
  font: 0.97rem / 1.3 var(--font-heading);
}

.notes :global(.steps li:hover) { border-radius: 0.3rem; background: #e8541c22; }
