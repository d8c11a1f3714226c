<svg xmlns="http://www.w3.org/2000/svg" viewBox="-10 -10 20 20">
  <path fill="#3d8ef5" d="M10 0Q7.9 3.3 7.1 7.1Q3.3 7.9 0 10Q-3.3 7.9-7.1 7.1Q-7.9 3.3-10 0Q-7.9-3.3-7.1-7.1Q-3.3-7.9 0-10Q3.3-7.9 7.1-7.1Q7.9-3.3 10 0"/>
  <path fill="#ee4b4f" d="M0 0L-10 0Q-7.9-3.3-7.1-7.1Q-3.3-7.9 0-10Q3.3-7.9 7.1-7.1"/>
  <path fill="#fcc733" d="M0 0L7.1-7.1Q7.9-3.3 10 0Q7.9 3.3 7.1 7.1Q3.3 7.9 0 10"/>
  <circle r="1.3" fill="#2a2233"/>
</svg>
