.settings {
  display: grid;
  gap: 0.55rem;
}

label {
  display: flex;
  align-items: center;
  gap: 0.7rem;
  white-space: nowrap;
}

input { flex: 1; min-width: 0; }

.setting {
  display: flex;
  align-items: center;
  gap: 0.7rem;
}

.setting label { flex: 1; }
.setting span { font-size: 0.875rem; }
