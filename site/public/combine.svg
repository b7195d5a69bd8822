<svg xmlns="http://www.w3.org/2000/svg" viewBox="0 0 170 110">
  <path d="M34 28l-6-14h54l-5 14z" fill="#7d2a1c"/>
  <path d="M34 14q21-16 43 0z" fill="#f0c24f"/>
  <path d="M4 44l14-16h68v30h28v26H14z" fill="#c8432b"/>
  <path d="M9 56h77v6H10z" fill="#f7ecd2"/>
  <path d="M86 20h27l6 24-5 14H86z" fill="#cfe6ea" stroke="#33291f" stroke-width="3"/>
  <circle cx="99" cy="36" r="5" fill="#33291f"/>
  <path d="M92 57q0-15 8-15t7 15z" fill="#33291f"/>
  <rect x="82" y="14" width="37" height="7" rx="3" fill="#f7ecd2"/>
  <path d="M108 64l28 18v-8h6v24l26 8h-36l-28-24z" fill="#7d2a1c"/>
  <path d="M152 66v30m-13-22l26 15m0-15l-26 15m13-23l13 8v15l-13 7-13-7V74z" fill="none" stroke="#33291f" stroke-width="2"/>
  <g fill="#f0c24f" stroke="#2a221b">
    <circle cx="88" cy="86" r="17" stroke-width="12"/>
    <circle cx="29" cy="94" r="11" stroke-width="8"/>
  </g>
</svg>
