header { display: flex; flex-wrap: wrap; align-items: center; gap: 8px 24px; }
p { flex: 1 1 20rem; margin: 0; }

form {
  display: flex;
  flex-flow: row wrap;
  gap: 8px;
  max-width: none;
  padding: 10px;
  border-radius: 8px;
  background: color-mix(in srgb, var(--kraft) 18%, var(--card));
}

form > :global(.entry) { flex: 1 1 10rem; }
form :global(.entry .advice > span) { max-width: 13rem; }
.parcels { text-align: right; }
