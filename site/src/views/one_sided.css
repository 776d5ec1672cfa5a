p { border-inline-start: 4px solid light-dark(#855400, #f0c069); font-weight: 600; }
