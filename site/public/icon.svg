<svg xmlns="http://www.w3.org/2000/svg" viewBox="0 0 32 32">
  <path d="M14 2h4v28h-4z" fill="#6d685e"/>
  <path d="M24 5H7l-5 4.5L7 14h17z" fill="#dd9a3c"/>
  <path d="M8 16h17l5 4.5-5 4.5H8z" fill="#0f6b66"/>
</svg>
