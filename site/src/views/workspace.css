.workspace { display: flex; flex-direction: column; min-width: 0; overflow: hidden; }

header {
  display: flex;
  flex-wrap: wrap;
  align-items: center;
  justify-content: space-between;
  gap: 6px 12px;
  padding: 6px 12px;
  border-bottom: 1px solid var(--border);
}
