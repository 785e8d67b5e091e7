<svg xmlns="http://www.w3.org/2000/svg" viewBox="0 0 16 16"><path d="M0 1h4v4H0z" fill="#0f9bd0"/><path d="M4 4h4v4H4z" fill="#d6246e"/><path d="M8 7h4v3H8z" fill="#f0b400"/><path d="M12 9h4v6h-4z" fill="#66788a"/></svg>
