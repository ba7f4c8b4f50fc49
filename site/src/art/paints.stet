// The gradients and patterns that every picture on the page shares. Draw this once.
pub view Paints() {
  <svg class="paints" aria-hidden="true">
    <defs>
      <linearGradient id="steel" x1="0" y1="0" x2="1" y2="0.5">
        <stop offset="0" stop-color="#cfd7e2"/>
        <stop offset="0.35" stop-color="#f6f8fb"/>
        <stop offset="1" stop-color="#a3aec0"/>
      </linearGradient>
      <linearGradient id="beam" x1="0" y1="0" x2="0" y2="1">
        <stop offset="0" stop-color="#fff3c4" stop-opacity="0.04"/>
        <stop offset="1" stop-color="#fff3c4" stop-opacity="0.36"/>
      </linearGradient>
      <linearGradient id="sunset" x1="0" y1="0" x2="0" y2="1">
        <stop offset="0" stop-color="#38204d"/>
        <stop offset="0.6" stop-color="#a8435a"/>
        <stop offset="1" stop-color="#ee9552"/>
      </linearGradient>
      <radialGradient id="glow">
        <stop offset="0" stop-color="#ffe9a3" stop-opacity="0.75"/>
        <stop offset="1" stop-color="#ffe9a3" stop-opacity="0"/>
      </radialGradient>
      <pattern id="gingham" width="28" height="28" patternUnits="userSpaceOnUse">
        <rect width="28" height="28" fill="#d8707a"/>
        <rect width="14" height="28" fill="#8f1028" opacity="0.6"/>
        <rect width="28" height="14" fill="#8f1028" opacity="0.6"/>
      </pattern>
      <pattern id="lining" width="56" height="56" patternUnits="userSpaceOnUse">
        <rect width="56" height="56" fill="#23485a"/>
        <path d="M14 6l5 8l-5 8l-5-8ZM42 34l5 8l-5 8l-5-8Z" fill="#2e5a6d"/>
      </pattern>
    </defs>
  </svg>
}
