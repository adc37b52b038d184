<svg xmlns="http://www.w3.org/2000/svg" viewBox="0 0 24 24">
  <path d="M4 20V9a8 8 0 0 1 16 0v11h2v3H2v-3z" fill="#5b7f5f"/>
  <path d="M12 6v7M9.5 8.5h5M8 16.5h8" stroke="#fff" stroke-width="1.5" stroke-linecap="round"/>
</svg>
