<svg xmlns="http://www.w3.org/2000/svg" viewBox="0 0 32 32"><rect width="32" height="32" rx="7" fill="#123c30"/><path d="M7 20a9 9 0 0 1 18 0z" fill="#f5b82e"/><path d="M6 24h20" stroke="#fff" stroke-width="2" stroke-linecap="round"/></svg>
