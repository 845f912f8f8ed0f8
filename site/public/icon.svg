<svg xmlns="http://www.w3.org/2000/svg" viewBox="-4 -4 32 32">
  <rect x="-4" y="-4" width="32" height="32" rx="7" fill="#1b2a4a"/>
  <path fill="#fbfdff" d="M10.9 1.5C5.5 2.5 2.6 8 3.2 13c.4 3.2 3 4.6 5.4 4.2 2.4-.5 2.2-3 1.6-5.4-.8-3.4 1.4-6.4.7-10.3zM13.1 1.5c5.4 1 8.3 6.5 7.7 11.5-.4 3.2-3 4.6-5.4 4.2-2.4-.5-2.2-3-1.6-5.4.8-3.4-1.4-6.4-.7-10.3zM4 19.3a1.9 1.9 0 1 0 .01 0zM20 19.3a1.9 1.9 0 1 0 .01 0z"/>
</svg>
