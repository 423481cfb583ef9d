.settings {
  display: grid;
  gap: 0.55rem;
}

label {
  display: flex;
  align-items: center;
  gap: 0.7rem;
  white-space: nowrap;
}

input { flex: 1; min-width: 0; }

.choices {
  display: flex;
  justify-content: space-between;
}
