<svg xmlns="http://www.w3.org/2000/svg" viewBox="0 0 32 32"><rect width="32" height="32" rx="7" fill="#17132c"/><path d="M4 9q6-5 12 0t12 0M4 16q6-5 12 0t12 0M4 23q6-5 12 0t12 0" fill="none" stroke="#f5cf7d" stroke-width="2.5" stroke-linecap="round"/></svg>
