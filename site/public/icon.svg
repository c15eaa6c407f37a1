<svg xmlns="http://www.w3.org/2000/svg" viewBox="0 0 32 32">
  <rect width="32" height="32" rx="7" fill="#171c3f"/>
  <path d="M8 20a8 8 0 0 1 16 0zM5 22h22v2H5z" fill="#ffcf7a"/>
</svg>
