.masthead {
  display: flex;
  flex-wrap: wrap;
  align-items: center;
  gap: 4px 16px;
  padding: 8px 18px;
  border-bottom: 5px solid;
  border-image: repeating-linear-gradient(-45deg, #c2302a 0 12px, #f7f2e7 0 20px, #2a7a58 0 32px, #f7f2e7 0 40px) 5;
  background: var(--evergreen);
  color: #f7f2e7;
}

h1 { display: flex; align-items: center; gap: 10px; margin: 0 auto 0 0; color: inherit; font-size: 1.3rem; }

.tools { display: flex; gap: 2px; }
.tools > :global(button) { background: none; color: inherit; }
.tools > :global(button:hover:enabled) { background: #fff2; }
.tools > :global(button:disabled) { opacity: 0.4; }
