<svg xmlns="http://www.w3.org/2000/svg" viewBox="0 0 40 150">
  <path d="M19 60h2v90h-2zM20 128q2-24 16-34-6 18-16 40zM20 112q-3-18-14-25 5 14 14 31z"/>
  <path d="M20 16V0M14 50.8l-6 -19M26 50.8l6 -19M14 43.6l-6 -19M26 43.6l6 -19M14 36.4l-6 -19M26 36.4l6 -19M14 29.2l-6 -19M26 29.2l6 -19M14 22l-6 -19M26 22l6 -19" stroke="#000" stroke-width=".7"/>
  <ellipse cx="20" cy="19" rx="2.7" ry="5.5"/>
  <ellipse cx="16.3" cy="62" rx="2.9" ry="5.2" transform="rotate(-30 16.3 62)"/>
  <ellipse cx="23.7" cy="62" rx="2.9" ry="5.2" transform="rotate(30 23.7 62)"/>
  <ellipse cx="16.3" cy="54.8" rx="2.9" ry="5.2" transform="rotate(-30 16.3 54.8)"/>
  <ellipse cx="23.7" cy="54.8" rx="2.9" ry="5.2" transform="rotate(30 23.7 54.8)"/>
  <ellipse cx="16.3" cy="47.6" rx="2.9" ry="5.2" transform="rotate(-30 16.3 47.6)"/>
  <ellipse cx="23.7" cy="47.6" rx="2.9" ry="5.2" transform="rotate(30 23.7 47.6)"/>
  <ellipse cx="16.3" cy="40.4" rx="2.9" ry="5.2" transform="rotate(-30 16.3 40.4)"/>
  <ellipse cx="23.7" cy="40.4" rx="2.9" ry="5.2" transform="rotate(30 23.7 40.4)"/>
  <ellipse cx="16.3" cy="33.2" rx="2.9" ry="5.2" transform="rotate(-30 16.3 33.2)"/>
  <ellipse cx="23.7" cy="33.2" rx="2.9" ry="5.2" transform="rotate(30 23.7 33.2)"/>
  <ellipse cx="16.3" cy="26" rx="2.9" ry="5.2" transform="rotate(-30 16.3 26)"/>
  <ellipse cx="23.7" cy="26" rx="2.9" ry="5.2" transform="rotate(30 23.7 26)"/>
</svg>
