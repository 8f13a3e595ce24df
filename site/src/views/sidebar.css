aside { display: flex; flex-direction: column; min-height: 0; overflow: hidden; }
.scroller { flex: 1; min-height: 0; padding: 12px; overflow-y: auto; }
.advice-tabs { flex: none; padding: 4px 12px 0; }
