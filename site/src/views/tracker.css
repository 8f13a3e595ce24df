.tracker {
  display: flex;
  align-items: center;
  gap: 6px 16px;
  min-height: 58px;
  padding: 6px 14px;
  border-top: 1px solid var(--border);
}

label { display: flex; flex: none; align-items: center; gap: 10px; }
input { width: 5.5rem; }
p { display: grid; flex: 1; margin: 0; }
strong { color: var(--tone); }

@media (width < 700px) {
  .tracker { flex-wrap: wrap; justify-content: space-between; }
  p { flex-basis: 100%; order: 1; }
}
