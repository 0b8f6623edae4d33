<svg xmlns="http://www.w3.org/2000/svg" viewBox="0 0 32 32">
  <rect width="32" height="32" rx="7" fill="#26344f"/>
  <path d="M7 14v12h18V14l-9-7Z" fill="#0e1526"/>
  <path d="M4 16 16 6l12 10M7 14v12h18V14M23 11V7" fill="none" stroke="#e9dfc8" stroke-width="1.8" stroke-linecap="round" stroke-linejoin="round"/>
  <path d="M11 16.5h9.5v1.5H22v3h-1.5v1.5H11Z" fill="#4a5878"/>
  <path d="M11 16.5h5.5v6H11Z" fill="#ffc24b"/>
</svg>
