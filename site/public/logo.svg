<svg xmlns="http://www.w3.org/2000/svg" viewBox="0 0 32 32">
  <circle cx="16" cy="17.5" r="11" fill="none" stroke="#5b6ee1" stroke-width="2.5"/>
  <circle cx="16" cy="6.5" r="5" fill="#e2604f"/>
  <circle cx="25.5" cy="23" r="5" fill="#1fa37a"/>
  <circle cx="6.5" cy="23" r="5" fill="#e0a526"/>
</svg>
