<style>
text { font-family: Helvetica, Arial, "Liberation Sans", sans-serif }
polyline { fill: none; stroke-linejoin: round }
.title { font-size: 24px; font-weight: bold }
.heading { font-size: 15px; font-weight: bold }
.body { font-size: 13px }
.small { font-size: 12px }
.name { font-size: 12px; font-weight: bold }
.centered { text-anchor: middle }
.paper { fill: #fff }
.ink { fill: #1f2933 }
.muted { fill: #5f6b78 }
.good { fill: #17663a }
.bad { fill: #b3261e }
.water { fill: #14558a }
.service { fill: #9c4f00 }
.good-line { stroke: #17663a; stroke-width: 2 }
.bad-line { stroke: #b3261e; stroke-width: 2 }
.blame { fill: none; stroke: #b3261e; stroke-width: 2.5 }
.good-box { fill: #e8f5ec; stroke: #17663a }
.bad-box { fill: #fdeceb; stroke: #b3261e }
.stripe { fill: #f2f5f8 }
.rule { stroke: #7b8794 }
.leader { stroke: #9aa5b1; stroke-width: 0.8 }
.grid { stroke: #52606d; stroke-opacity: 0.16 }
.soil { fill: #f3ead9 }
.ground { stroke: #5c7c34; stroke-width: 2 }
.cover { stroke: #a9854d; stroke-dasharray: 5 4 }
.pipe { fill: #8ec5ee; stroke: #14558a; stroke-width: 1.2 }
.branch { fill: #fff; stroke: #14558a; stroke-width: 1.8 }
.manhole { fill: #fff; stroke: #3e4c59; stroke-width: 1.2 }
.lid { stroke: #1f2933; stroke-width: 3 }
.drop { stroke: #14558a; stroke-width: 1.8 }
.arrow { fill: #14558a }
.crossing { fill: #e07b12; stroke: #8a4600 }
.clearance { fill: #e07b12; fill-opacity: 0.16; stroke: #c96a08; stroke-width: 0.8; stroke-dasharray: 2 2 }
</style>
