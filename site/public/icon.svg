<svg xmlns="http://www.w3.org/2000/svg" viewBox="0 0 32 32">
  <path d="M3 13h11V3h9v11h6v14H9v-6H3z" fill="#f6d58d" stroke="#a8621f" stroke-width="3" stroke-linejoin="round"/>
  <circle cx="17" cy="19" r="4" fill="#55254f"/>
</svg>
