<svg xmlns="http://www.w3.org/2000/svg" viewBox="-16 -16 32 32">
  <path fill="#ffb63d" d="M2-1-5-15.2A16 16 0 0 1 15.2-5z"/>
  <path fill="#2f8cff" d="M2-1 15.2-5A16 16 0 0 1 8 13.9L-3 5z"/>
  <path fill="#d63ca6" d="M-3 5 8 13.9A16 16 0 0 1-15.2 5z"/>
  <path fill="#57e0c4" d="M2-1-3 5H-15.2A16 16 0 0 1-5-15.2z"/>
</svg>
