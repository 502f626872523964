<svg xmlns="http://www.w3.org/2000/svg" viewBox="0 0 32 32">
  <rect y="5" width="32" height="22" rx="3" fill="#33302f"/>
  <rect x="3" y="8" width="26" height="13" rx="2" fill="#f4b04f"/>
  <circle cx="10" cy="15" r="3" fill="#33302f"/>
  <circle cx="22" cy="15" r="3" fill="#33302f"/>
</svg>
