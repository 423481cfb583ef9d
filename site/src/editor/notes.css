.notes { margin-top: -0.4rem; }
.notes :global(.steps li:hover) { border-radius: 0.3rem; background: #e8541c22; }
