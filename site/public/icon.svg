<svg xmlns="http://www.w3.org/2000/svg" viewBox="0 0 32 32"><rect width="32" height="32" rx="7" fill="#2f5d50"/><g fill="#f5efe4" stroke="#2f5d50"><rect x="7" y="8" width="18" height="11" rx="3"/><rect x="7" y="17" width="18" height="6"/><rect x="4" y="13" width="5" height="10" rx="2"/><rect x="23" y="13" width="5" height="10" rx="2"/></g><path d="M8 23v3M24 23v3" stroke="#f5efe4" stroke-width="2"/></svg>
