.entry { display: grid; min-width: 0; }
input { width: 100%; min-width: 0; }

.entry :global(.advice) {
  border-radius: 6px;
  padding: 5px 8px;
  border: 1px solid currentColor;
  background: var(--destructive-soft);
  color: var(--destructive);
  font: 400 0.85rem / 1.35 var(--font-sans);
  text-align: left;
  white-space: normal;
  overflow-wrap: anywhere;
  pointer-events: none;
}

[role="alert"] { display: block; max-width: 17rem; }
