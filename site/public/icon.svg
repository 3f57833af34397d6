<svg xmlns="http://www.w3.org/2000/svg" viewBox="0 0 32 32">
  <rect width="32" height="32" rx="8" fill="#17456f"/>
  <path d="M12 11q-2-2 0-3.5t0-3.5M16.5 11q-2-2 0-3.5t0-3.5M21 11q-2-2 0-3.5t0-3.5" fill="none" stroke="#dcecfb" stroke-width="1.4" stroke-linecap="round"/>
  <path d="M9.5 15h13l1 12.5h-15z" fill="#f2b948"/>
  <path d="M9.4 16h13.2l.3 4h-13.8z" fill="#cf4420"/>
  <rect x="4.5" y="13" width="23" height="3.4" rx="1.7" fill="#f2b948"/>
</svg>
