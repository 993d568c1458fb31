<svg xmlns="http://www.w3.org/2000/svg" viewBox="0 0 32 32">
  <rect width="32" height="32" rx="5" fill="#17304b"/>
  <path d="M17 4v17h9zM15 8 7 21h8zM5 23h22l-4 5H9z" fill="#f5f1e6"/>
</svg>
