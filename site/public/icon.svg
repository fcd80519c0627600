<svg xmlns="http://www.w3.org/2000/svg" viewBox="-104 -104 208 208" stroke="#0d0c16" stroke-width="7" stroke-linejoin="round">
  <circle r="100" fill="#ff5d68"/>
  <path d="M0-100L87-50V50L0 100L-87 50V-50Z" fill="#4f8df7"/>
  <path d="M0-100L87 50H-87ZM0 100L-87-50H87Z" fill="#ffe27d"/>
  <path d="M0-100V100M87-50L-87 50M87 50L-87-50"/>
</svg>
