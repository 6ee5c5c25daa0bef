<svg xmlns="http://www.w3.org/2000/svg" viewBox="0 0 32 32">
  <rect width="32" height="32" rx="7" fill="#8fc3de"/>
  <g fill="#d9ae7c" stroke="#8a6846">
    <ellipse cx="11" cy="26" rx="6" ry="3.5"/>
    <ellipse cx="21" cy="26" rx="6" ry="3.5"/>
    <ellipse cx="16" cy="21" rx="7" ry="3.5"/>
    <ellipse cx="16.5" cy="16" rx="4.5" ry="3"/>
  </g>
  <ellipse cx="16" cy="7" rx="2.5" ry="3.5" fill="#70563e"/>
</svg>
