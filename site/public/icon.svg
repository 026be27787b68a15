<svg xmlns="http://www.w3.org/2000/svg" viewBox="0 0 32 32"><rect width="32" height="32" rx="7" fill="#17479e"/><g fill="#fff"><rect x="6" y="6" width="9" height="9" rx="2"/><rect x="17" y="6" width="9" height="9" rx="2"/><rect x="6" y="17" width="9" height="9" rx="2"/></g><rect x="18" y="18" width="9" height="9" rx="2" fill="#f6bd4b" transform="rotate(14 22.500 22.500)"/></svg>
