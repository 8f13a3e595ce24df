<svg xmlns="http://www.w3.org/2000/svg" viewBox="0 0 32 32"><rect x="2" y="5" width="28" height="23" rx="3" fill="#d9b277"/><path d="M16 5v23M2 16.5h28" stroke="#b8322c" stroke-width="4"/></svg>
