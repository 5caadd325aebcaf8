<svg xmlns="http://www.w3.org/2000/svg" viewBox="0 0 32 32"><ellipse cx="16" cy="15" rx="13" ry="11" fill="#d9482f"/><ellipse cx="16" cy="15" rx="6" ry="11" fill="#f59a52"/><path d="M11 3h10M11 27h10M16 27v5" stroke="#4a2c22" stroke-width="3"/></svg>
