<style>
text { font-family: Helvetica, Arial, "Liberation Sans", sans-serif }
polyline { fill: none; stroke-linejoin: round }
.title { font-size: 24px; font-weight: bold }
.heading { font-size: 15px; font-weight: bold }
.body { font-size: 13px }
.small { font-size: 12px }
.name { font-size: 12px; font-weight: bold }
.centered { text-anchor: middle }
.paper { fill: #fff }
.ink { fill: #1f2933 }
.muted { fill: #5f6b78 }
.good { fill: #17663a }
.bad { fill: #b3261e }
.good-box { fill: #e8f5ec; stroke: #17663a }
.bad-box { fill: #fdeceb; stroke: #b3261e }
.stripe { fill: #f2f5f8 }
.rule { stroke: #7b8794 }
.leader { stroke: #9aa5b1; stroke-width: 0.8 }
</style>
