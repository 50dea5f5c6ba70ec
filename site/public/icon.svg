<svg xmlns="http://www.w3.org/2000/svg" viewBox="0 0 32 32">
  <path d="M1 22l15 8l15-8l-15-8z" fill="#6d4f35"/>
  <path d="M1 16l15 8l15-8l-15-8z" fill="#5eaac4"/>
  <path d="M1 10l15 8l15-8l-15-8z" fill="#f4c35a"/>
</svg>
