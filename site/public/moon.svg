<svg xmlns="http://www.w3.org/2000/svg" viewBox="0 0 48 48"><rect width="48" height="48" rx="10" fill="#1b1b3a"/><path d="M23 8a16 16 0 1 0 16 22a14 14 0 0 1-16-22z" fill="#ffe3a1"/></svg>
