<svg xmlns="http://www.w3.org/2000/svg" viewBox="0 0 32 32">
  <rect width="32" height="32" rx="7" fill="#26344f"/>
  <path d="M16 4 29 27H3Z" fill="#0e1526" stroke="#e9dfc8" stroke-width="1.8" stroke-linejoin="round"/>
  <path d="M14.5 13h3v1.5h2V24h-7v-9.5h2Z" fill="#4a5878"/>
  <path d="M12.5 18.5h7V24h-7Z" fill="#ffc24b"/>
</svg>
