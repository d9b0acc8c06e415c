<svg xmlns='http://www.w3.org/2000/svg' width='960' height='700'
  viewBox='0 0 960 700' font-family='sans-serif' font-size='12'>
<rect width='100%' height='100%' fill='white'/>
<text x='20' y='30' font-size='20' font-weight='bold'>M</text><text x='20' y='50' font-size='12' font-weight='normal'>200 mm, radius of curvature 2400 mm, moving source. Goal: 1/8 wave, so no ring more than 34 nm above the lowest glass.</text><text x='20.0' y='70.0' text-anchor='start'>Left: the glass above a parabola, by mm from the center. Right: the change in each ring&#39;s height, in nm.</text><text x='20.0' y='86.0' text-anchor='start'>Orange rings are high, gray ones are in doubt, and dashes show the earlier shape.</text>
<g transform='translate(0 100)'><path d='M20 0H940' stroke='#ddd'/><text x='20' y='24' font-size='15' font-weight='bold'>Session 1: 2027-01-04</text><text x='20' y='44' font-size='12' font-weight='normal'>Mask m, 1 pass: 1% corrected, 229 nm peak to valley</text><text x='20' y='62' font-size='12' font-weight='bold'>Polish rings 1 (inner side), 3 (outer side).</text><g transform='translate(70 0)'><text x='0.0' y='254.0' text-anchor='middle'>0</text><text x='232.0' y='254.0' text-anchor='middle'>58</text><text x='328.0' y='254.0' text-anchor='middle'>82</text><text x='400.0' y='254.0' text-anchor='middle'>100</text><polygon points='0.0,240.0 0.0,80.0 232.0,220.0 232.0,240.0' fill='#e08a3c' stroke='white'/><text x='116.0' y='235.0' text-anchor='middle'>1</text><polygon points='232.0,240.0 232.0,220.0 328.0,212.7 328.0,240.0' fill='#a9c7dd' stroke='white'/><text x='280.0' y='235.0' text-anchor='middle'>2</text><polygon points='328.0,240.0 328.0,212.7 400.0,81.3 400.0,240.0' fill='#e08a3c' stroke='white'/><text x='364.0' y='235.0' text-anchor='middle'>3</text><path d='M0 199.2h400.0' stroke='#2b7a4b'/><text x='406.0' y='203.2' text-anchor='start'>goal</text><text x='-6.0' y='224.0' text-anchor='end'>0</text><text x='-6.0' y='84.0' text-anchor='end'>229 nm</text><path d='M0 80.0V240.0' stroke='#999'/></g></g>
<g transform='translate(0 390)'><path d='M20 0H940' stroke='#ddd'/><text x='20' y='24' font-size='15' font-weight='bold'>Session 2: 2027-01-05 20 minutes of wide W strokes with the 60% lap, then 5 minutes on the 70% zone;</text><text x='20' y='44' font-size='15' font-weight='bold'>mirror was still warm &amp; wet</text><text x='20' y='64' font-size='12' font-weight='normal'>Mask m, 1 pass: 81% corrected, 47 nm peak to valley</text><text x='535' y='64' font-size='12' font-weight='normal'>Since session 1: 229 to 47 nm peak to valley, better</text><text x='20' y='82' font-size='12' font-weight='bold'>Polish rings 1 (inner side), 3 (outer side).</text><g transform='translate(70 20)'><text x='0.0' y='254.0' text-anchor='middle'>0</text><text x='232.0' y='254.0' text-anchor='middle'>58</text><text x='328.0' y='254.0' text-anchor='middle'>82</text><text x='400.0' y='254.0' text-anchor='middle'>100</text><polygon points='0.0,240.0 0.0,194.3 232.0,216.6 232.0,240.0' fill='#e08a3c' stroke='white'/><text x='116.0' y='235.0' text-anchor='middle'>1</text><polygon points='232.0,240.0 232.0,216.6 328.0,220.0 328.0,240.0' fill='#a9c7dd' stroke='white'/><text x='280.0' y='235.0' text-anchor='middle'>2</text><polygon points='328.0,240.0 328.0,220.0 400.0,191.3 400.0,240.0' fill='#e08a3c' stroke='white'/><text x='364.0' y='235.0' text-anchor='middle'>3</text><polyline points='0.0,80.0 232.0,220.0 328.0,212.7 400.0,81.3' fill='none' stroke='#666' stroke-dasharray='5 4'/><path d='M0 199.2h400.0' stroke='#2b7a4b'/><text x='406.0' y='203.2' text-anchor='start'>goal</text><text x='-6.0' y='224.0' text-anchor='end'>0</text><text x='-6.0' y='84.0' text-anchor='end'>229 nm</text><path d='M0 80.0V240.0' stroke='#999'/></g><g transform='translate(535 20)'><text x='0.0' y='254.0' text-anchor='middle'>0</text><text x='232.0' y='254.0' text-anchor='middle'>58</text><text x='328.0' y='254.0' text-anchor='middle'>82</text><text x='400.0' y='254.0' text-anchor='middle'>100</text><path d='M0.0 150.0V207.2H232.0V150.0Z' fill='#3c7fb1' stroke='white'/><text x='116.0' y='221.2' text-anchor='middle'>-187</text><path d='M232.0 150.0V151.8H328.0V150.0Z' fill='#3c7fb1' stroke='white'/><text x='280.0' y='165.8' text-anchor='middle'>-6</text><path d='M328.0 150.0V205.0H400.0V150.0Z' fill='#3c7fb1' stroke='white'/><text x='364.0' y='219.0' text-anchor='middle'>-180</text><path d='M0 150.0h400.0' stroke='#999'/></g></g>
</svg>
