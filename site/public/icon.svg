<svg xmlns="http://www.w3.org/2000/svg" viewBox="0 0 32 32">
  <path d="M0 0h32v16H0z" fill="#ffd9a8"/>
  <path d="M0 16h32v16H0z" fill="#17476a"/>
  <path d="M9 16V9l7-7 7 7v7z" fill="#c8553f"/>
  <path d="M9 16v7l7 7 7-7v-7z" fill="#84ecdc"/>
</svg>
