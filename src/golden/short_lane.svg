<svg xmlns="http://www.w3.org/2000/svg" width="1050" height="780" viewBox="0 0 1050 780" font-family="sans-serif" font-size="13">
<rect width="1050" height="780" fill="white"/>
<g transform="translate(70 70)">
<text x="0" y="-28" font-size="18">a and b: both finish in 17 ticks</text>
<rect width="640" height="640" fill="#f1f5f9"/>
<g transform="translate(0 640) scale(49.23076923076923 -64)" shape-rendering="crispEdges"><path fill='#ef4444' d='M4 2H5V7H4zM5 2H6V6H5zM6 2H7V5H6zM7 2H8V4H7z'/><path fill='#475569' d='M4 7H5V9H4zM5 6H6V9H5zM6 5H7V9H6zM7 4H8V7H7zM8 2H9V6H8zM9 2H10V5H9zM10 3H11V5H10z'/></g>
<line x1="24.62" y1="0" x2="24.62" y2="645" stroke="#334155" stroke-opacity="0.25"/>
<text x="24.62" y="659" text-anchor="middle">0</text>
<text x="24.62" y="674" text-anchor="middle" fill="#64748b">m1</text><line x1="172.31" y1="0" x2="172.31" y2="645" stroke="#334155" stroke-opacity="0.25"/>
<text x="172.31" y="659" text-anchor="middle">3</text>
<text x="172.31" y="674" text-anchor="middle" fill="#64748b">m2</text><line x1="467.69" y1="0" x2="467.69" y2="645" stroke="#334155" stroke-opacity="0.25"/>
<text x="467.69" y="659" text-anchor="middle">9</text>
<text x="467.69" y="674" text-anchor="middle" fill="#64748b">m3</text><line x1="615.38" y1="0" x2="615.38" y2="645" stroke="#334155" stroke-opacity="0.25"/>
<text x="615.38" y="659" text-anchor="middle">12</text>
<text x="615.38" y="674" text-anchor="middle" fill="#64748b">end</text>
<text x="320" y="696" text-anchor="middle">a: steps taken, and the move that begins there</text>
<line x1="-5" y1="608.00" x2="640" y2="608.00" stroke="#334155" stroke-opacity="0.25"/>
<text x="-9" y="608.00" dy="-2" text-anchor="end">0</text>
<text x="-9" y="608.00" dy="12" text-anchor="end" fill="#64748b">m1</text><line x1="-5" y1="416.00" x2="640" y2="416.00" stroke="#334155" stroke-opacity="0.25"/>
<text x="-9" y="416.00" dy="-2" text-anchor="end">3</text>
<text x="-9" y="416.00" dy="12" text-anchor="end" fill="#64748b">m2</text><line x1="-5" y1="160.00" x2="640" y2="160.00" stroke="#334155" stroke-opacity="0.25"/>
<text x="-9" y="160.00" dy="-2" text-anchor="end">7</text>
<text x="-9" y="160.00" dy="12" text-anchor="end" fill="#64748b">m3</text><line x1="-5" y1="32.00" x2="640" y2="32.00" stroke="#334155" stroke-opacity="0.25"/>
<text x="-9" y="32.00" dy="-2" text-anchor="end">9</text>
<text x="-9" y="32.00" dy="12" text-anchor="end" fill="#64748b">end</text>
<text transform="translate(-54 320) rotate(-90)" text-anchor="middle">b: steps taken, and the move that begins there</text>
<rect width="640" height="640" fill="none" stroke="#334155"/>
<polyline points="24.62,608.00 73.85,544.00 467.69,544.00 615.38,352.00 615.38,32.00" fill="none" stroke="#1d4ed8" stroke-width="3" stroke-linejoin="round"/>
<circle cx="73.85" cy="544.00" r="5" fill="#ffffff" stroke="#1d4ed8" stroke-width="2"/>
<rect x='670' y='1' width='18' height='18' fill='#f1f5f9' stroke='#334155'/><text x='698' y='15'>both heads can finish</text><rect x='670' y='29' width='18' height='18' fill='#475569' stroke='#334155'/><text x='698' y='43'>too close</text><rect x='670' y='57' width='18' height='18' fill='#fcd34d' stroke='#334155'/><text x='698' y='71'>only one head can finish</text><rect x='670' y='85' width='18' height='18' fill='#ef4444' stroke='#334155'/><text x='698' y='99'>deadlock: neither head can finish</text><rect x='670' y='121' width='18' height='3' fill='#1d4ed8'/><text x='698' y='127'>the schedule</text><circle cx="679" cy="150" r="5" fill="#ffffff" stroke="#1d4ed8" stroke-width="2"/><text x='698' y='155'>a wait begins</text>
</g>
</svg>
