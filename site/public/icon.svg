<svg xmlns="http://www.w3.org/2000/svg" viewBox="0 0 32 32">
  <rect width="32" height="32" rx="6" fill="#0b6b45"/>
  <path d="M4 9h7v14h5v-7h6V9h6" fill="none" stroke="#fff" stroke-width="3" stroke-linejoin="round"/>
</svg>
