<svg xmlns="http://www.w3.org/2000/svg" viewBox="0 0 16 16">
  <rect width="16" height="16" rx="3" fill="#222f50"/>
  <path d="M4 0h8v16H4z" fill="#a3322f"/>
  <path d="M7 0h2v16H7z" fill="#eee4cf"/>
</svg>
